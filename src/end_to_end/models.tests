// The live watcher against a slow model, which shares no code with it.
import codec
import file_details
import io
import sha256
import server/scenarios { becomes_true, read_file, start_command, wait }
import /src/main {
  by_hand, is_safe, latest, line_for, names_in, on_machine, usual_arguments, with_records,
}

table Spot | path: Path    | top: Str {
  clip     | "cards/A/one" | "card"
  extra    | "cards/A/two" | "card"
  raid     | "raid/one"    | "raid"
  renamed  | "raid/take"   | "raid"
  ssd      | "ssd/one"     | "ssd"
}

type Take = red | tan

type Action =
  | save(Spot, Take)
  | overwrite(Spot, Take)
  | remove(Spot)
  | rename(Spot, Spot)
  | link(Spot, Spot)

type Actions = List<(Action, Bool)> where it.size <= 6

// Hard links have the same number.
data ModelFile { number: Int, take_name: Take }

fn perform(action: Action, number: Int, edit model: Map<Spot, ModelFile>) {
  match action {
    :save(spot, contents) => {
      io.save(spot.path, contents.name)
      model[spot] = ModelFile { number, take_name: contents }
    }
    :overwrite(spot, contents) => {
      target = copy (model.get(spot) else return)
      io.open_to_write(spot.path).write_at(0, contents.name)
      for _, edit file in model {
        if file.number == target.number { file.take_name = contents }
      }
    }
    :remove(spot) => {
      io.remove(spot.path)
      model.swap_remove(spot)
    }
    :rename(from, to) => if model.has(from) and not model.has(to) {
      io.rename(from.path, to.path)
      model[to] = model.swap_remove(from) else panic("it's there")
    }
    :link(from, to) => if model.has(from) and not model.has(to) {
      file_details.make_hard_link(from.path, to.path)
      model[to] = model[from]
    }
  }
}

fn should_be_safe(model: Map<Spot, ModelFile>) -> Bool {
  [clips, raid, ssd] = ["card", "raid", "ssd"].map(top => {
    model.filter_map((spot, file) => if spot.top == top { file } else { none })
  }) else panic("there are three")

  not clips.is_empty() and clips.all(clip => raid.any(one => ssd.any(other => {
    [one, other].all(file => file.take_name == clip.take_name and not clips.has(file))
      and one.number != other.number
  })))
}

// Whether a take would outlast the wiping of the card, in two different files under the two roots.
fn should_be_kept(model: Map<Spot, ModelFile>, wanted: Take) -> Bool {
  copies = model.filter((_, file) => {
    file.take_name == wanted and not model.any((spot, clip) => spot.top == "card" and clip == file)
  })

  copies.any((first, one) => copies.any((second, other) => {
    first.top == "raid" and second.top == "ssd" and one.number != other.number
  }))
}

test "the journal agrees with a model, whatever the assistant does" (actions: Actions)
    with scenarios {
  set_time_limit(120s)
  files: List<(Str, [u8])> = [("cards/A/one", "red"), ("raid/one", "red"), ("ssd/one", "red")]
  on_machine(files, () => {
    var model = Map.of([Spot.clip, :raid, :ssd], spot => {
      (spot, ModelFile { number: -1 - Int(spot), take_name: :red })
    })

    process = start_command("{usual_arguments} --settle 100ms")
    expect becomes_true(5s, () => is_safe(process))
    for index, (action, pauses) in actions {
      by_hand(() => perform(action, index, edit model))
      if pauses or index == actions.size - 1 {
        wait(8s)  // Long enough for a sweep, which is how a new hard link is noticed.
        expect is_safe(process) == should_be_safe(model)
      }
    }
  })
}

test "the records agree with a model, whatever the assistant does" (actions: Actions)
    with scenarios {
  set_time_limit(120s)
  files: List<(Str, [u8])> = [("cards/A/one", "red"), ("raid/one", "red"), ("ssd/one", "red")]
  on_machine(files, () => {
    var model = Map.of([Spot.clip, :raid, :ssd], spot => {
      (spot, ModelFile { number: -1 - Int(spot), take_name: :red })
    })

    process = start_command(with_records)
    expect becomes_true(5s, () => is_safe(process))
    for index, (action, pauses) in actions {
      by_hand(() => perform(action, index, edit model))
      if not pauses and index < actions.size - 1 { continue }

      wait(8s)
      expect is_safe(process) == should_be_safe(model)
      saved = Map.of(
        names_in("records"),
        name => (name, read_file("records/{name}") else panic("it's listed")),
      )
      for name, text in saved {
        takes =
          Take.all.filter(each_take => text.contains(codec.hex(sha256.sha256(each_take.name))))
        status = if takes.all(wanted => should_be_kept(model, wanted)) { "KEPT" } else { "AT RISK" }
        expect latest(process, "Record {name.trim_suffix(".record")}").starts_with(status)
      }

      lines = model.filter_map((spot, file) => {
        line_for(try spot.path.display().strip_prefix("cards/A/"), file.take_name.name)
      })

      expect not is_safe(process) or saved.any((_, text) => lines.all(line => text.contains(line)))
    }
  })
}
