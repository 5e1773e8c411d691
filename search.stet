// What the two kinds of search have in common. An option is named by its position in the list that
// the search was given, from 0.

// Only an inspected offer is chosen, and only an uninspected option is taken unseen. To walk away
// is to take the fallback.
pub type Action = inspect(Size) | choose(Size) | walk_away | take_unseen(Size)

// An option that was inspected, and the value that it turned out to have.
internal data Offer { option: Size, value: Int }

// A search with no options and no fallback has no way to end.
pub data NothingToChoose {}

NothingToChoose is Shown {
  fn text(self) -> Text { "a search needs at least one option, or a fallback" }
}

pub type RecordError = no_such_option(Int) | already_inspected(Int) | expired(Int)

RecordError is Shown {
  fn text(self) -> Text {
    match self {
      :no_such_option(option) => "there's no option {option}"
      :already_inspected(option) => "option {option} has already been inspected"
      :expired(option) => "option {option} expired when a later one was inspected"
    }
  }
}

internal fn check_uninspected(found: [Int?], option: Int) fails RecordError {
  earlier = found.get(option) else fail RecordError.no_such_option(option)
  if earlier is not none { fail RecordError.already_inspected(option) }
}

pub type ReviseError = no_such_option(Int) | not_inspected(Int) | expired(Int)

ReviseError is Shown {
  fn text(self) -> Text {
    match self {
      :no_such_option(option) => "there's no option {option}"
      :not_inspected(option) => "option {option} hasn't been inspected"
      :expired(option) => "option {option} has expired, so its offer can't be revised"
    }
  }
}

internal fn check_inspected(found: [Int?], option: Int) fails ReviseError {
  earlier = found.get(option) else fail ReviseError.no_such_option(option)
  if earlier is none { fail ReviseError.not_inspected(option) }
}
