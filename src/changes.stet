// What a feeder publishes.

// The feeder numbers its changes from 1. The number 0 stands for the time before the first.
pub type ChangeNumber = Int where 0 <= it <= 1_000_000_000_000_000

// The feeder's own name for a change, such as a commit's hash.
pub type Label = Text where is_word(it)

fn is_word(text: Str) -> Bool {
  1 <= text.size <= 100 and text.bytes.all(c => c is '!'..='~')
}

pub data Change { number: ChangeNumber, label: Label }
