// Signs of damage that don't stop a trace from being replayed, so they only get a warning.

pub type Doubt =
  | unknown_line
  | joined_line         // It has another record's tag in it, as if a line break had been lost.
  | zero_byte           // A crash can leave a file with zeros in place of some of its text.
  | broken_name         // A later word of a name begins with #, as a damaged argument would.
  | no_triggers         // A quantifier was matched to nothing.
  | spent_match         // A use names a match that another has used up, as if its own were lost.
  | stray_guess         // It's in the root, or in a branch that already has its guess.
  | unattached_trigger  // A pattern matched an expression that isn't in the search.
  | missing_retreat     // A branch is opened below one that has had a conflict.
  | ended_helper        // Its caller went on while it still had open branches.
  | unended_use

pub data Tally { count: Int, first_line: Int }

pub fn Doubt.warning(self, tally: Tally) -> Text {
  count = tally.count
  finding: Text = match self {
    :unknown_line => "skipped {count.with_noun("unknown line")}"
    :joined_line => "found {count.with_noun("line")} with more than one tag"
    :zero_byte => "found {count.with_noun("line")} with a zero byte"
    :broken_name => "found {count.with_noun("name")} with a broken identifier in it"
    :no_triggers => "found {count.with_noun("match", "matches")} with no triggers"
    :spent_match => "found {count.with_noun("rule use")} with no match"
    :stray_guess => "found {count.with_noun("guess", "guesses")} with no [push]"
    :unattached_trigger => "found {count.with_noun("trigger")} with no [attach-enode]"
    :missing_retreat =>
      "found {count.with_noun("branch", "branches")} opened after a conflict with no [pop]"
    :ended_helper => "found {count.with_noun("helper solver")} that ended with no [pop]"
    :unended_use => "found {count.with_noun("rule use")} with no [end-of-instance]"
  }

  "{finding}, starting at line {tally.first_line}"
}
