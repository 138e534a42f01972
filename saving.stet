// Saves a run as bytes, and loads it again. A save is an envelope that holds the algorithm's name,
// and then the checkpoint.

part of thinknode

// `skipped_field` goes by the run's types, whatever values it holds. `too_deep` only happens with a
// type that contains itself.
pub type SaveError = unnamed | skipped_field | too_deep

SaveError is Shown {
  fn text(self) -> Text {
    match self {
      :unnamed => "a run can't be saved unless its algorithm has a name"
      :skipped_field => "the run has a type that skips a field, which a save would lose"
      :too_deep => "the run has a value that's nested too deeply to be loaded again"
    }
  }
}

// The name in a save, and the name of the algorithm that was given to load it.
pub data Names { saved: Text, given: Text }

pub type LoadError = unnamed | damaged | other_algorithm(Names) | other_types

LoadError is Shown {
  fn text(self) -> Text {
    match self {
      :unnamed => "a run can't be loaded unless its algorithm has a name"
      :damaged => "the bytes are damaged, or aren't a saved run"
      :other_algorithm(names) => "the run was saved by \"{names.saved}\", not by \"{names.given}\""
      :other_types => "the saved run can't be read as the algorithm's types"
    }
  }
}

// Returns bytes that `Run.load` can carry on from.
//
// Leave `encode` out. It's only a parameter because `stet add` reports a package as unproved if its
// generic code hands a record to `bytes`, and a default is compiled for the caller's own types.
pub fn Run.save<State: Bytes<Anywhere>, Message: Bytes<Anywhere>, Weight: Bytes<Anywhere>, Total: Bytes<Anywhere>>(
  self,
  encode: fn(Checkpoint<State, Message, Weight, Total>, edit List<u8>) fails TooDeep =
    bytes.encode_deep_to,
) -> List<u8> fails SaveError {
  name = @algorithm.name else fail :unnamed
  features = format.features_of<Checkpoint<State, Message, Weight, Total>, bytes.Format<Anywhere>>
  if features.skips { fail :skipped_field }

  var saved = envelope.blank()
  bytes.encode_to<Text>(name, edit saved)
  encode(@checkpoint, edit saved) catch _ { fail :too_deep }
  envelope.seal(edit saved)
  saved
}

// Carries on from the bytes that `save` returned, if they're whole and have this algorithm's name.
// Leave `decode` out, which is here for the same reason as `encode`.
pub fn Run.load<State: Bytes<Anywhere>, Message: Bytes<Anywhere>, Weight: Bytes<Anywhere>, Total: Bytes<Anywhere>>(
  saved: [u8],
  take algorithm: Algorithm<State, Message, Weight, Total>,
  decode: fn([u8]) -> Checkpoint<State, Message, Weight, Total>? = bytes.try_decode,
) -> Run<State, Message, Weight, Total> fails LoadError {
  given = algorithm.name else fail :unnamed
  contents = envelope.open(saved) else fail :damaged

  var at = 0
  name = bytes.try_decode_at<Text>(contents, edit at) else fail :damaged
  if name != given { fail :other_algorithm(Names { saved: name, given }) }

  checkpoint = decode(contents[at..]) else fail :other_types
  Run.resume(checkpoint, algorithm)
}
