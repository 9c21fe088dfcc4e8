// A run's counts as JSON, so that runs in separate processes can be merged.
import json { Json }
import ./counts { Counts }

// The counts only make sense with their plan, so its fingerprint goes with them.
data SavedRun { plan: Text, counts: Counts }

SavedRun is Json { is_saved = true }

pub type LoadError = unreadable(reason: Text) | different_plan

pub LoadError is Shown {
  fn text(self) -> Text {
    match self {
      :unreadable(reason) => "this isn't a saved run: {reason}"
      :different_plan => "the run was saved with a different plan"
    }
  }
}

pub fn encode(fingerprint: Str, counts: Counts) -> Text {
  claim is_save_of(result, fingerprint, counts)

  json.encode(SavedRun { plan: fingerprint, counts })
}

pub fn decode(fingerprint: Str, source: [u8]) -> Counts fails LoadError {
  claim every saved: SavedRun {
    if json.spells(source, saved) {
      if saved.plan == fingerprint {
        succeeds and result == saved.counts
      } else {
        fails :different_plan
      }
    }
  }

  saved = json.decode_saved<SavedRun>(source) catch e { fail :unreadable("{e}") }
  if saved.plan != fingerprint { fail :different_plan }
  saved.counts
}

// Whether this is what's written for some counts of the plan that has this fingerprint.
pub spec fn is_save_of(source: [u8], fingerprint: Str, counts: Counts) -> Bool {
  any saved: SavedRun {
    json.spells(source, saved) and saved.plan == fingerprint and saved.counts == counts
  }
}
