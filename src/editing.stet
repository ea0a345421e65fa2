// The steps of an edit, once its file has been chosen: make the new text, check it, find whom it
// affects, ask for consent, and save.
import ./advice { Proposal }
import ./command_line { Consent }
import ./folder { Folder }
import ./layers { Environment, Layer }
import ./problems { broken }
import ./question { bad_question }
import ./report
import ./edit_check
import ./edit_text
import ./saving
import ./schema
import ./toml { Value }

// Gives `value` to `key` in one of the target's layers, or removes the setting if that's none.
pub fn make_edit(
  config: Folder,
  environments: [Environment],
  target: Size,
  layer: Layer,
  key: [Text],
  value: Value?,
  consent: Consent,
) -> Text {
  require target < environments.size
  proved require folder.all_share_files(environments)

  // The files that have to be unchanged are those that the edit was judged by.
  claim before saving.save(_, _, _, all) { identical(all, environments) }

  // What's saved loads, and differs from what was read in just this setting.
  claim before saving.save(_, was, now) {
    identical(was, layer)
      and schema.fits(now.document.root, config.shape)
      and edit_check.is_revision(was, now.value, key, value)
  }

  // The target gets the value, or else what its other layers give.
  claim before saving.save(_, _, now) {
    if value is some(wanted) {
      if advice.will_get(environments[target], layer.file, Proposal { key, value: wanted }) {
        advice.gets_value(edit_check.layers_after(environments[target].layers, now), Proposal {
          key,
          value: wanted,
        })
      }
    } else {
      edit_check.falls_back(environments[target].layers, now, key)
    }
  }

  // Nobody is surprised: any other environment was named, or keeps its value and its source.
  claim before saving.save(_, _, now) {
    every at, other in environments {
      at == target
        or consent.also.has(other.name)
        or edit_check.is_undisturbed(other.layers, edit_check.layers_after(other.layers, now), key)
    }
  }

  saving.refuse_link(config, layer.file)
  rewritten = if value is some(wanted) {
    edit_text.set(layer.document, key, wanted)
  } else {
    edit_text.unset(layer.document, key)
  }

  edited = Frozen.of(edit_check.reload(layer, rewritten.text, key, value, config.shape) catch e {
    fail broken(layer.file, "wasn't edited, since its new text {e.reason}")
  })

  proof edit_check.unset_falls_back(environments[target].layers, edited, key)
  if value is some(wanted) {
    proof edit_check.set_value_wins(environments[target].layers, edited, Proposal {
      key,
      value: wanted,
    })
  }

  after = edit_check.with_layer(environments, edited)
  affected = edit_check.affected(environments, after, key)
  output = report.edited_lines(layer.file, rewritten, consent.dry_run)
    + report.changes(environments, after, affected, key)
  if consent.dry_run { return output }

  require_consent(environments, affected.filter(at => at != target), consent.also)
  saving.save(config, layer, edited, environments)
  output
}

fn require_consent(environments: [Environment], others: [Size], also: [Text]) {
  claim if succeeds {
    every at in others { also.has(environments[at].name) }
  }

  named = Set.of(also)
  left_out = others.filter(at => not named.has(environments[at].name))
  if not left_out.is_empty() {
    names = report.names(environments, left_out)
    fail bad_question("the edit would also change {names}, so name each with --also")
  }
}
