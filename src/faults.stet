// Says what's wrong with a session, so that a recruiter knows what to mend.

pub data Fault { skill: Text, flaw: Flaw }

pub type Flaw =
  | wrong_length(actual: Int, needed: Int)
  | wrong_panel_size(actual: Int, needed: Int)
  | unknown_member(name: Text)
  | unqualified_member(name: Text)
