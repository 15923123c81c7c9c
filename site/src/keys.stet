// The keyboard's shortcuts. The help lists these same commands.
import widgets/shortcuts { Command }
import ./session

pub type Action = choose(Int) | seed | flip | undo | visit(step: Int) | help

pub live commands = card_commands() + [
  Command { id: Action.seed, label: "Choose a seed", keys: "s" },
  Command { id: Action.flip, label: "Flip the roof", keys: "f" },
  Command { id: Action.undo, label: "Undo", keys: "mod+z" },
  Command { id: Action.visit(1), label: "See who lives in the next house", keys: "n" },
  Command { id: Action.visit(-1), label: "See who lives in the previous house", keys: "p" },
  Command { id: Action.help, label: "How to play", keys: "?" },
]

fn card_commands() -> List<Command<Action>> {
  List.filled_by(session.town.hand.size, place => {
    Command { id: Action.choose(place), label: "Choose roof {place + 1}", keys: "{place + 1}" }
  })
}
