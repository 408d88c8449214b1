// Whatever a crowd of other clients does, people who keep reading keep their connection, their view
// and their replies, and the server is none the worse once the crowd has gone.
import random
import tasks
import ./helpers/attendee { Attendee }
import ./helpers/boards { add_largest_and_small_boards, fill_memory }
import ./helpers/meetings { hold_meeting, together }
import ./helpers/server { converse, ensure, least_memory, start_empty_server, stop_server }
import ./helpers/slow_viewers { ensure_recovery }

const team_size = 8
const steps_each = 8

type Step = watch | drag(Int) | swap(Int) | move_column(Text)

// Someone who keeps reading.
data Member { pause: Duration, steps: List<(Duration, Step)> }

// Someone who sends these requests, and reads nothing.
data Stranger { arrival: Duration, requests: List<Text> }

fn draw_step(edit rng: random.Rng) -> Step {
  card = 1 + rng.below(1_999)
  match rng.below(8) {
    0 => :watch
    1 => :swap(card)
    2 => :move_column("MOVECOLUMN t doing before=todo")
    3 => :move_column("MOVECOLUMN t todo before=doing")
    else => :drag(card)
  }
}

fn draw_member(edit rng: random.Rng) -> Member {
  Member {
    pause: Duration.from_ms(rng.below(2) * rng.below(25)),
    steps: List.filled_by(steps_each, _ => (Duration.from_ms(rng.below(500)), draw_step(edit rng))),
  }
}

fn draw_stranger(edit rng: random.Rng) -> Stranger {
  choices: List<Text> = ["WATCH t", "WATCH t {"0".repeat(32)}", "WATCH t bug", "WATCH o"]
  Stranger {
    arrival: Duration.from_ms(rng.below(3_000)),
    requests: List.filled_by(10.pow(rng.below(4)), _ => choices[rng.below(choices.size)]),
  }
}

fn Member.take_part(self, edit person: Attendee) {
  person.pause = @pause
  for (delay, step) in @steps {
    _ = tasks.sleep(delay)
    match step {
      :watch => person.watch()
      :drag(card) => person.drag(card)
      :swap(card) => person.swap(card, card + 1)
      :move_column(request) => person.change_columns(request)
    }

    ensure(person.is_in, "someone who keeps reading keeps their connection")
  }
}

// Returns how many changes were refused.
fn meet_in_a_crowd(seed: Int) -> Int {
  var rng = random.new(seed)
  team = List.filled_by(team_size, _ => draw_member(edit rng))
  strangers = List.filled_by(30 + rng.below(24), _ => draw_stranger(edit rng))
  Console.print("meeting {seed}: {strangers.size} strangers")

  confirmed = hold_meeting(team_size, people => {
    for edit person in people { person.watch() }
    var clients = strangers.map(_ => Attendee.with_buffer(4_096))
    tasks.cancel_when_with(
      edit clients,
      () => together(edit people, (i, person) => team[i].take_part(edit person)),
      crowd => {
        tasks.each(edit crowd, (i, client) => {
          _ = tasks.sleep(strangers[i].arrival)
          client.send(strangers[i].requests.join("\n"))
        })

        _ = tasks.sleep(forever)
      },
    )
  })

  team.sum(member => member.steps.count(((_, step)) => step is not :watch)) - confirmed
}

fn main() {
  server = start_empty_server(least_memory)
  add_largest_and_small_boards()
  for seed in 1..=2 {
    ensure(meet_in_a_crowd(seed) == 0, "a crowd doesn't use up the memory that's to spare")
    ensure(converse(["CREATE b{seed} todo done"]) == ["OK revision=0"], "there's room again")
  }

  fill_memory()
  for seed in 3..=4 { _ = meet_in_a_crowd(seed) }
  ensure_recovery()
  stop_server(server)
}
