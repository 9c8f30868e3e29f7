// The keys that work anywhere on the page.
import widgets/shortcuts { Command }

pub type Action = run | hint | markets | help | cancel

pub const commands: List<Command<Action>> = [
  Command { id: :run, label: "Run the trains, or skip to the end", keys: "r" },
  Command { id: :hint, label: "Ask for a hint", keys: "h" },
  Command { id: :markets, label: "Choose a market", keys: "m" },
  Command { id: :help, label: "Show this help", keys: "?" },
  Command { id: :cancel, label: "Let go of a word", keys: "escape" },
]
