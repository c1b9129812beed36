import server/scenarios { main_host, read_file }
import ./machine {
  at_home, disk_changes, expect_refusal, pages_at_the_next_start, quit, read_save, start,
}
import ./save

test "progress goes where it's told, in folders that are made for it" with scenarios {
  (state_home, arguments, file) = each(
    ("XDG_STATE_HOME=/state", "", "/state/same-clips/save"),
    ("XDG_STATE_HOME=", "", machine.usual_path.display()),
    ("XDG_STATE_HOME=/state", "--save new/folder/mine", "new/folder/mine"),
  )
  at_home(["HOME=/home/pat", state_home], () => {
    quit(start(arguments), "\ra4\r")
    expect save.decode((read_file(file) else "").bytes, 0).round().has_been_won
    expect (read_save() is none) == (file != machine.usual_path.display())
  })
}

test "a relative XDG_STATE_HOME counts as unset" with scenarios {
  at_home(["HOME=/home/pat", "XDG_STATE_HOME=rel"], () => {
    quit(start(), "\ra4\r\r")
    expect read_save() is not none and not main_host().edit_disk(disk => disk.is_folder("rel"))
    expect pages_at_the_next_start().list.contains("1 won")
  })
}

// Returns a setting for `name` that doesn't say where a folder is without the working folder, or no
// setting at all.
fn unset_or_relative(name: Str) -> List<Text> {
  if each(false, true) { return [] }
  ["{name}={each("", "rel", ".", "../up", "~/state", " /spaced")}"]
}

fn expect_only_a_save_at(file: Str, variables: [Text]) {
  at_home(variables, () => {
    quit(start())
    expect main_host().edit_disk(disk => disk.files.keys()).sorted() == ["{file}", "{file}.lock"]
  })
}

test "an absolute XDG_STATE_HOME has the save, whatever HOME is" with scenarios {
  home: List<Text> = if each(false, true) { ["HOME=/home/pat"] } else { unset_or_relative("HOME") }
  expect_only_a_save_at("/state/same-clips/save", home + ["XDG_STATE_HOME=/state"])
}

test "HOME has the save if XDG_STATE_HOME is unset or relative" with scenarios {
  variables = unset_or_relative("XDG_STATE_HOME") + ["HOME=/home/pat"]
  expect_only_a_save_at(machine.usual_path.display(), variables)
}

test "with no absolute HOME or XDG_STATE_HOME, the game says so, and makes nothing" with scenarios {
  variables = unset_or_relative("HOME") + unset_or_relative("XDG_STATE_HOME")
  at_home(variables, () => {
    reason = "neither HOME nor XDG_STATE_HOME is an absolute path"
    expect_refusal("", "~/.local/state/same-clips/save", reason)
    expect disk_changes() == 0
  })
}
