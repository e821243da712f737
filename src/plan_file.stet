// The file that `propose` writes and `run` reads. Its approval code is a hash of its bytes, so
// approving a code approves exactly one plan, for one account.
import codec
import json { Json }
import sha256
import ./assets { Amount, Requirement }
import ./groups { Limits }
import ./plans { Lines, Plan }

// It goes in the custodian's paths, where a name such as ".." would mean something else.
pub type AccountId = Text where is_account_id(it), "must be letters, digits, - and _"

fn is_account_id(text: Str) -> Bool {
  not text.is_empty() and text.bytes.all(c => c.is_letter() or c.is_digit() or c is '-' | '_')
}

// A plan with no limits and an aim of 102% leaves both out, so it has the approval code that it
// always had.
data SavedPlan {
  account: AccountId,
  requirement: Requirement,
  aim: Amount? = none,
  limits: Limits? = none,
  lines: Lines,
}

SavedPlan is Json { is_saved = true }

// Only `open_approved` makes one.
pub type Approved {
  pub readonly account: AccountId,
  pub readonly code: Text,
  pub readonly plan: Plan,
}

pub type Refusal = not_approved | damaged(Text)

// Leaves out the assets that are neither posted nor proposed, which are most of an inventory.
pub fn encode(account: AccountId, plan: Plan) -> Text {
  lines = plan.lines.filter(line => line.posted > 0 or line.proposed > 0)
  is_plain = plan.limits.is_empty() and plan.aim.units == assets.coverage_floor(plan.requirement)
  saved = SavedPlan {
    account,
    requirement: plan.requirement,
    aim: if is_plain { none } else { plan.aim },
    limits: if is_plain { none } else { plan.limits },
    lines,
  }

  json.pretty(json.encode(saved)) + "\n"
}

pub fn approval_code(contents: [u8]) -> Text { codec.hex(sha256.sha256(contents)[..8]) }

pub fn open_approved(contents: [u8], code: Str) -> Approved {
  claim if succeeds { approval_code(contents) == code and result.code == code }

  if approval_code(contents) != code { fail Refusal.not_approved }
  saved = json.decode_saved<SavedPlan>(contents) catch e { fail Refusal.damaged("{e}") }
  plan = Plan(saved.requirement, saved.lines, saved.aim, saved.limits else Map()) catch flaw {
    fail Refusal.damaged(flaw.message())
  }

  Approved { account: saved.account, code, plan }
}

// The plan that's run is the one that was saved, less the assets that play no part in it.
pub proof fn reads_back(account: AccountId, plan: Plan, code: Str) {
  claim if open_approved(encode(account, plan), code) returns approved {
    approved.account == account
      and approved.plan.requirement == plan.requirement
      and approved.plan.limits == plan.limits
      and approved.plan.aim == plan.aim
      and approved.plan.lines == plan.lines.filter(line => line.posted != 0 or line.proposed != 0)
  }
}
