// Only a draft can give a district, a key account or a customer to someone else. This refuses the
// edits of the map that would, and the first of these to object is the one that answers:
//
// 1. `check_edit`, before each edit, if that edit by itself gives something away.
// 2. `check_outcome`, after the last edit, if any was of a key account. That can change the contact
//    of customers whom no line names.
// 3. `State.rules`, which checks every change on its own, after the map's problems have been looked
//    for. By then the only way left is a load that removes something and adds it again.
import ./protocol { MapEdit }
import ./reply { Refusal, refusal }
import ./state { CustomerRow, State, find_handed_over }
import ./values { Name }

// Follows the edits of one command.
pub type OwnerCheck {
  load: [u8],                        // the command's lines, if it's a load
  load_accounts: Set<Text>? = none,  // the key accounts that those edit, once they're needed
  has_edited_account: Bool = false,
}

pub fn OwnerCheck.new(load: [u8] = []) -> OwnerCheck { OwnerCheck { load } }

pub fn OwnerCheck.check_edit(edit self, state: State, map_edit: MapEdit) {
  match map_edit {
    :put_district(name, rep, _, _) => {
      known = state.districts.get(name) else return
      if known.rep != rep {
        fail refusal(:conflict, "{name} belongs to {known.rep}, and only a draft can move it")
      }
    }
    :put_customer(name, district, _, chain) => {
      known = state.customers.get(name) else return
      if known.district == district and known.chain == chain { return }

      // An account's line may come before or after its customers', so they wait for the outcome.
      if @load_edits_account(known.chain) or @load_edits_account(chain) { return }
      contact = state.contact(known)
      if contact != state.contact(CustomerRow { ..known, district, chain }) {
        fail refusal(:conflict, "{name} can't leave {contact}'s territory without a draft")
      }
    }
    :put_account(chain, rep, _) => {
      @has_edited_account = true
      known = state.accounts.get(chain) else return
      if known.rep != rep { fail held_by(known.rep, chain) }
    }
    :remove_account(_) => @has_edited_account = true
    :remove_district(_)
      | :remove_customer(_)
      | :border(_, _)
      | :remove_border(_, _)
      | :set_pin(_, _) => {}
  }
}

// Whether any line of the load makes, changes or removes this chain's key account.
fn OwnerCheck.load_edits_account(edit self, chain: Name?) -> Bool {
  name = chain else return false
  if @load_accounts is none { @load_accounts = protocol.accounts_named_in(@load) }
  @load_accounts is some(accounts) and accounts.has(name)
}

pub fn OwnerCheck.check_outcome(self, before: State, after: State) {
  if not @has_edited_account { return }
  for (chain, was) in before.accounts.all().to_list() {
    if after.accounts.get(chain) is some(now) and now.rep != was.rep {
      fail held_by(was.rep, chain)
    }
  }

  if find_handed_over(before, after) is some(name) {
    fail held_by(before.contact(before.customer(name)), name)
  }
}

fn held_by(rep: Name, name: Name) -> Refusal {
  refusal(:conflict, "{name} belongs to {rep}, and only a draft can give it to someone else")
}
