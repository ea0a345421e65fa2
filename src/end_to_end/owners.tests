// An edit takes no file away from those who could read it.
import file_details
import server/scenarios { read_file, run_command }
import ../main { answered, refused, with_folder }
import ../parser { Parser }
import ./motd_parser { MotdParser, prod_and_dev }
import ./samples { base_and_prod, five_to_seven }

const service = 1234
const operator = 1000
const operators = 50

// Gives the file away, and makes later runs an operator's, who has no right to do that.
fn hand_over(path: Path, user: Int, group: Int, mode: Int) {
  scenarios.main_host().edit_disk(disk => disk.user = 0)
  file_details.chown(path, user, group)
  file_details.chmod(path, mode)
  scenarios.main_host().edit_disk(disk => (disk.user, disk.group) = (operator, operators))
}

test "a service's file isn't taken from it, unless anyone may read it" with scenarios {
  with_folder(base_and_prod, () => {
    hand_over("c/prod.toml", service, operators, 0o660)
    for command in ["set prod timeout 7", "unset prod timeout"] {
      expect run_command("c {command}") == refused(1, [
        "prod.toml: wasn't edited, since its owner can't be kept, and might no longer be able to read it",
      ])
      expect run_command("c {command} --dry-run").stdout.starts_with("Would edit prod.toml")
    }

    expect read_file("c/prod.toml") == "timeout = 5\n"
    hand_over("c/prod.toml", service, operators, 0o664)
    expect run_command("c set prod timeout 7") == answered(five_to_seven)
  })
}

const strangers = 60

// Says whether each kind of person may read the file, as the kernel would.
fn readers(path: Path) -> List<Bool> {
  file = file_details.metadata(path, true) else panic("the file is there")
  both: List<Int> = [operators, strangers]
  memberships: List<List<Int>> = [[], [operators], [strangers], both]
  var people: List<(Int, List<Int>)> = [(operator, [operators])]
  for groups in memberships { people.append([(service, groups), (4321, groups)]) }
  people.map(((user, groups)) => {
    bit = if user == file.user { 0o400 } else if groups.has(file.group) { 0o040 } else { 0o004 }
    (file.mode & bit) != 0
  })
}

test "whoever could read a file before an edit can read it afterward"
    with scenarios, Parser = MotdParser() {
  (user, group) = (each(operator, service), each(operators, strangers))
  mode = each(0o400, 0o600, 0o200) | each(0o000, 0o040, 0o060, 0o020) | each(0o0, 0o4, 0o6, 0o2)
  with_folder(prod_and_dev, () => {
    hand_over("c/app.toml", user, group, mode)
    before = readers("c/app.toml")
    result = run_command("c set prod motd new")
    after = readers("c/app.toml")
    for at, could_read in before { expect after[at] or not could_read }

    // Only an owner or a group that can't be kept is a reason to refuse a file that can be edited.
    if group == operators and (mode & 0o600) == 0o600 {
      expect result.exit_code == if user == operator or (mode & 0o444) == 0o444 { 0 } else { 1 }
    }
  })
}
