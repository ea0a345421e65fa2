// The steps of an edit, once its file has been chosen: make the new text, check it, find whom it
// affects, ask for consent, and save.
import ./advice { Proposal, gets_value, will_get }
import ./command_line { Consent }
import ./edit_check { is_revision, layers_after }
import ./edit_text { Rewrite }
import ./folder { Folder }
import ./layers { Environment, Layer }
import ./problems { broken }
import ./question { bad_question }
import ./report
import ./saving
import ./schema { Shape }
import ./toml { Key, Value }

pub type Change = set(Value) | unset

// A change to the setting at `key`, in one layer.
pub data Edit { layer: read Layer, key: Key, change: Change }

// Says that `now` is the edit's layer with just that change, and that it fits the schema.
spec fn is_result_of(planned: Edit, now: Layer, shape: Shape) -> Bool {
  schema.fits(now.document.root, shape) and match planned.change {
    :set(value) => is_revision(planned.layer, now, planned.key, value)
    :unset => is_revision(planned.layer, now, planned.key, none)
  }
}

// Makes an edit to one of the target's layers, and returns the answer.
pub fn carry_out(
  config: Folder,
  environments: [Environment],
  target: Size,
  planned: Edit,
  consent: Consent,
) -> Text {
  require target < environments.size
  proved require folder.all_share_files(environments)

  // The files that have to be unchanged are those that the edit was judged by.
  claim before saving.save(_, _, _, all) { identical(all, environments) }

  // What's saved loads, and differs from what was read in just this setting.
  claim before saving.save(_, was, now) {
    identical(was, planned.layer) and is_result_of(planned, now.value, config.shape)
  }

  // The target gets the value, or else what its other layers give.
  claim before saving.save(_, _, now) {
    match planned.change {
      :set(value) => {
        wanted = Proposal { key: planned.key, value }
        if will_get(environments[target], planned.layer.file, wanted) {
          gets_value(layers_after(environments[target].layers, now), wanted)
        }
      }
      :unset => edit_check.falls_back(environments[target].layers, now, planned.key)
    }
  }

  // Nobody is surprised: any other environment was named, or keeps its value and its source.
  claim before saving.save(_, _, now) {
    every at, other in environments {
      at == target
        or consent.also.has(other.name)
        or edit_check.keeps_outcome(other.layers, layers_after(other.layers, now), planned.key)
    }
  }

  Edit { layer, key, change } = planned
  saving.refuse_link(config, layer.file)
  (rewritten, edited) = planned.revise(config.shape)

  proof edit_check.unset_falls_back(environments[target].layers, edited, key)
  if change is :set(value) {
    proof edit_check.set_value_wins(environments[target].layers, edited, Proposal { key, value })
  }

  after = edit_check.with_layer(environments, edited)
  affected = edit_check.affected(environments, after, key)
  output = report.edited_lines(layer.file, rewritten, consent.dry_run)
    + report.changes(environments, after, affected, key, config.shape)
  if consent.dry_run { return output }

  require_consent(environments, affected.filter(at => at != target), consent.also)
  saving.save(config, layer, edited, environments)
  output
}

// Makes the layer's new text, and loads that as a layer.
fn Edit.revise(self, shape: Shape) -> (Rewrite, Frozen<Layer>) {
  rewritten = match @change {
    :set(value) => edit_text.set(@layer.document, @key, value)
    :unset => edit_text.unset(@layer.document, @key)
  }

  setting_after: Value? = if @change is :set(value) { value } else { none }
  edited = edit_check.reload(@layer, rewritten.text, @key, setting_after, shape) catch e {
    fail broken(@layer.file, "wasn't edited, since its new text {e.reason}")
  }

  (rewritten, Frozen.of(edited))
}

fn require_consent(environments: [Environment], others: [Size], also: [Text]) {
  claim if succeeds {
    every at in others { also.has(environments[at].name) }
  }

  named = Set.of(also)
  left_out = others.filter(at => not named.has(environments[at].name))
  if not left_out.is_empty() {
    names = report.names(environments, left_out)
    fail bad_question("the edit would also change {names}, so name each with --also")
  }
}
