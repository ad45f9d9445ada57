// The files that a game may replace without a warning: those that it has loaded, saved or warned
// of.
import io
import ./disk { SaveOutcome }

// Names are kept as they were typed.
pub type KnownFiles { pub readonly names: Set<Text> = Set() }

pub fn KnownFiles.new() -> KnownFiles { KnownFiles {} }

pub fn KnownFiles.note_loaded(edit self, file: Str) { @names.add(file) }

// A file that exists under an unknown name is left alone. The caller then has to warn the player,
// since the next save to that name goes ahead.
pub fn KnownFiles.save(edit self, file: Str, text: Str) -> SaveOutcome {
  claim before io.save(_, _, _) { (old @names).has(file) }
  claim if fails { self == old self }

  outcome = disk.save(file, text, may_replace: @names.has(file))
  @names.add(file)
  outcome
}
