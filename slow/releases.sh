#!/bin/sh
# Releases importers whose values have a cleanup. Each has a claim, so it has to prove the package's
# claims again for its own types, with none of the proofs that are saved here and no steps of its
# own. Run it from the package's top. It takes about a minute for each.
set -eu

package=$PWD
projects=$(mktemp -d)
trap 'rm -rf "$projects"' EXIT
status=0

# Releases the program that's on standard input, and checks what it prints.
check_release() {
  cd "$(mktemp -d "$projects/XXXXXX")"
  stet new . tool empty > /dev/null < /dev/null
  stet add "$package" me/ladder > /dev/null < /dev/null
  cat > src/main.stet
  stet needs src/main.stet --fix > /dev/null  # This lets it read the file that it opens, if any.
  if stet release --fresh && [ "$(out/main)" = "$2" ]; then
    echo "Released: $1"
  else
    echo "FAILED: $1"
    status=1
  fi
}

check_release "handles with a claim on their type" "closed 1" <<'END'
import me/ladder { Entry, Ladder, Settings }

unique type Handle { id: Int } cleanup close(id)
  claim @id > 0

fn close(id: Int) { Console.print("closed {id}") }

type Handles = Ladder<Int, Handle, Int>

fn build(entries: [Entry<Int, Handle>]) -> Int { entries.size }

fn tune(edit handles: Handles, settings: Settings) { handles.change_settings(settings) }

fn main() {
  var handles = Handles.new(build)
  handles.put(1, Handle { id: 1 })
  tune(edit handles, Settings { buffer_size: 1 })
}
END

check_release "handles, with a claim on the ladder's size" "closed 1" <<'END'
import me/ladder { Entry, Ladder, Settings }

unique type Handle { id: Int } cleanup close(id)

fn close(id: Int) { Console.print("closed {id}") }

type Handles = Ladder<Int, Handle, Int>

fn build(entries: [Entry<Int, Handle>]) -> Int { entries.size }

fn tune(edit handles: Handles, settings: Settings) {
  claim handles.size() == (old handles).size()

  handles.change_settings(settings)
}

fn main() {
  var handles = Handles.new(build)
  handles.put(1, Handle { id: 1 })
  tune(edit handles, Settings { buffer_size: 1 })
}
END

check_release "open files, with a claim on the ladder's size" "1 open" <<'END'
import io
import me/ladder { Entry, Ladder, Settings }

type Files = Ladder<Int, io.File, Int>

fn build(entries: [Entry<Int, io.File>]) -> Int { entries.size }

fn tune(edit files: Files, settings: Settings) {
  claim files.size() == (old files).size()

  files.change_settings(settings)
}

fn main() {
  var files = Files.new(build)
  files.put(1, io.open("README.md"))
  tune(edit files, Settings { buffer_size: 1 })
  Console.print("{files.size()} open")
}
END

exit $status
