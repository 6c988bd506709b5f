// What the server saves, and the rules that it follows. Rows are held in memory, and each change is
// synced to a log on disk before the reply is sent.
import time { Date }
import server/members
import server/private_rows { Private }
import server/saved_state
import server/store
import ./account
import ./coverage { Alerts }
import ./exactness
import ./logbook
import ./news
import ./notice { Notice, Notices }
import ./records { Cargo, Records, Stay }
import ./roles { Role }
import ./unsent { UnsentMail }

// A form shows the message that follows each `where`.
pub type UserName = Text
  where not it.is_blank() and it.char_count() <= 100, "Enter a name of up to 100 characters."

pub type LabelText = Text
  where not it.is_blank() and it.char_count() <= 100, "Fill this in, with up to 100 characters."

// A box is saved as a private row, whose owner is its sender's email address.
pub data Box { sender: LabelText, recipient: LabelText, destination: LabelText }

pub data BoxIndexes { owner: store.Index<Text> }

pub BoxIndexes is store.Indexes<Text, Private<Box>> {
  fn add_keys(edit self, _code: Text, box: Private<Box>) { @owner.add(box.owner) }
}

pub type Reason = Text
  where not it.is_blank() and it.char_count() <= 300, "Give a reason, in up to 300 characters."

pub type Deed =
  | loaded
  | unloaded
  | corrected(Reason)
  | delivered(Moment)
  | delivery_undone(Reason)
  | moved

// One change to an item's loading records.
pub data LogEntry {
  author_id: Text,
  at: Moment,
  deed: Deed,
  removed: List<Stay>,
  added: List<Stay>,
}

// Each carrier that an entry put something in, even if that has since been corrected.
pub data LogIndexes { carrier: store.Index<Text> }

pub LogIndexes is store.Indexes<(Text, Int), LogEntry> {
  fn add_keys(edit self, _key: (Text, Int), entry: LogEntry) {
    for stay in entry.added { @carrier.add(stay.carrier) }
  }
}

pub type State {
  pub names: store.Table<Text, UserName> = store.Table(),  // by account id
  pub addresses: store.Table<Text, Text> = store.Table(),  // by account id
  // by code
  pub boxes: store.Table<Text, Private<Box>, store.InMemory, BoxIndexes> = store.Table(),
  pub records: Records = store.Table(),
  // by code and position
  pub log: store.Table<(Text, Int), LogEntry, store.InMemory, LogIndexes> = store.Table(),
  pub notices: Notices = store.Table(),  // by number
  pub last_notice_number: Int = 0,
  pub alerts: Alerts = store.Table(),
  // When a box that had alerts was last taken from an address, by its code and that address.
  pub former_senders: store.Table<(Text, Text), Moment> = store.Table(),
  pub unsent: UnsentMail = store.Table(),
  pub due_days: store.Table<Text, Date> = store.Table(),  // by the box's code
}

pub State is store.Tables

// Returns the email address that a box belongs to.
pub fn State.sender_of(self, code: Str) -> Text {
  @boxes.get(code)?.owner else panic("every box has a label")
}

pub fn State.is_delivered(self, code: Str) -> Bool { @records.get(code)?.delivered_at is not none }

// Returns the codes of the address's boxes that the notice covers, or once did.
pub fn State.boxes_in_notice(self, address: Str, number: Int) -> List<Text> {
  @boxes.all_with_key(it => it.owner, address).keys().filter(code => @alerts.has((number, code)))
}

// Returns whether the log or a notice names this box or carrier.
pub fn State.has_history(self, code: Str) -> Bool {
  @log.count_under(code) > 0
    or @log.count_by(it => it.carrier, code) > 0
    or @notices.all().values().any(notice => notice.carrier == code)
}

pub const database = saved_state.Database<State>.new()

// Users sign in with an email address that they've shown is theirs. Their session is in a cookie.
pub const store_options: saved_state.Options = saved_state.Options {
  members: members.Options {
    token_transport: :cookie,
    names: :confirmed_emails,
    // So that an admin who leaves can be removed by another. Any admin can then demote or disable
    // the rest.
    top_role: Role.admin.rank(),
  },
}

pub State is saved_state.Stored {
  keeps_members = true
  keeps_jobs = true
  staff_role = Role.staff.rank()  // The lowest rank for an export that takes `Staff`.

  fn add_to_change(before: State, edit after: State, edit tx: saved_state.Tx) {
    news.spread(before, edit after, edit tx)
  }

  // This runs after every change, whichever mutation, job or sign-up made it. If a rule is broken,
  // nothing is saved.
  fn rules(before: State, after: State, edit tx: saved_state.Tx) {
    State {
      names,
      addresses,
      boxes,
      records,
      log,
      notices,
      last_notice_number: _,
      alerts,
      former_senders: _,
      unsent,
      due_days,
    } = after

    only_own_name = names.all_changes(before.names, (member_id, _, _) => member_id == tx.user_id)
    tx.guard_rule(
      "only staff can set someone else's name",
      only_own_name or tx.role >= Role.staff.rank(),
    )

    // An address is the key to its owner's boxes, so it has to be the one that they've confirmed.
    are_confirmed = addresses.all_changes(before.addresses, (id, _, address) => {
      address is none
        or (tx.members.get(id) is some(member)
          and account.has_plain_letters(member.name)
          and address == account.tidy_address(member.name))
    })

    tx.guard_rule("an account's address is the one that it signs in with", are_confirmed)

    is_cargo_unchanged = records.all_changes(before.records, (_, _, _) => false)
      and boxes.all_changes(before.boxes, (_, _, _) => false)
      and due_days.all_changes(before.due_days, (_, _, _) => false)
    only_staff = tx.role >= Role.staff.rank() or is_cargo_unchanged
    kept_only_staff =
      tx.keeps_rule("only staff change the labels and the loading records", only_staff)
    proved require kept_only_staff

    are_past = records.all_changes(before.records, (_, old_cargo, new_cargo) => {
      stays_of(new_cargo).all(stay => stay.is_past(tx.now) or stays_of(old_cargo).has(stay))
    })

    kept_are_past = tx.keeps_rule("nothing is loaded or unloaded in the future", are_past)
    proved require kept_are_past

    have_arrived = records.all_new_values(
      before.records,
      cargo => cargo.delivered_at,
      delivered_at => delivered_at is not some(at) or at <= tx.now,
    )
    kept_have_arrived = tx.keeps_rule("nothing is delivered in the future", have_arrived)
    proved require kept_have_arrived

    is_logged = records.all_changes(
      before.records,
      (code, _, _) => logbook.explains(before, after, code),
    ) and log.all_changes(before.log, (key, _, _) => logbook.explains(before, after, key.0))
    tx.guard_rule("the log says just which stays and deliveries were removed, and added", is_logged)

    log_is_true = log.all_old_rows(before.log, _ => false)
      and log.all_new_values(before.log, entry => entry.author_id, id => id == tx.user_id)
      and log.all_new_values(before.log, entry => entry.at, at => at == tx.now)
    kept_log =
      tx.keeps_rule("the log names who made each change and when, and is never edited", log_is_true)
    proved require kept_log

    keep_history = records.all_changes(before.records, (code, old_cargo, new_cargo) => {
      old_cargo is none or old_cargo?.kind == new_cargo?.kind or not after.has_history(code)
    })

    tx.guard_rule("whatever the log or a notice names stays registered as it was", keep_history)

    only_managers =
      tx.role >= Role.manager.rank() or notices.all_changes(before.notices, (_, _, _) => false)
    kept_only_managers = tx.keeps_rule("only a manager changes a notice", only_managers)
    proved require kept_only_managers

    stay_as_sent = notices.all_changes(before.notices, (_, old_notice, new_notice) => {
      old_notice is not some(earlier)
        or earlier.status is :draft
        or (new_notice is some(later) and later.follows(earlier))
    })

    kept_as_sent =
      tx.keeps_rule("a released notice is never reworded, reopened or deleted", stay_as_sent)
    proved require kept_as_sent

    // What was previewed is the draft, with the cargo as it was. Only the sample data, which comes
    // before any cargo, has notices that were never drafts.
    go_out_as_drafted = notices.all_changes(before.notices, (_, old_notice, new_notice) => {
      match (old_notice, new_notice) {
        (none, some(added)) => added.status is :draft or before.records.size() == 0
        (some(draft), some(sent)) if draft.status is :draft and sent.status is not :draft => {
          is_cargo_unchanged and sent == Notice { ..draft, status: :released, events: sent.events }
        }
        else => true
      }
    })

    kept_as_drafted = tx.keeps_rule("a notice goes out as it was drafted", go_out_as_drafted)
    proved require kept_as_drafted

    none_vanish = alerts.all_changes(before.alerts, (_, _, alert) => alert is not none)
    kept_none_vanish = tx.keeps_rule("an alert can be retracted, but never removed", none_vanish)
    proved require kept_none_vanish

    only_own_alerts = tx.role >= Role.staff.rank()
      or alerts.all_changes(before.alerts, (key, _, _) => {
        boxes.get(key.1) is some(box) and addresses.get(tx.user_id) == box.owner
      })

    tx.guard_rule("a sender can't touch anyone else's alerts", only_own_alerts)

    // Mail is sent by jobs, which have no user.
    keep_news = tx.user_id == "" or unsent.all_changes(before.unsent, (_, old_mail, new_mail) => {
      old_mail is not some(earlier)
        or (new_mail is some(later) and earlier.boxes.all((code, _) => later.boxes.has(code)))
    })

    tx.guard_rule("nobody can clear news that hasn't been mailed", keep_news)
  }

  // These are true of all the rows, so a new release also tests them as it starts.
  fn invariants(before: State, after: State, edit checks: saved_state.Checks) {
    all_fit = after.records.all_changes(before.records, (code, old_cargo, new_cargo) => {
      keeps_kind = old_cargo is none or old_cargo?.kind == new_cargo?.kind
      (keeps_kind or after.records.count_by(it => it.carrier, code) == 0)
        and (new_cargo is not some(cargo) or fits_its_carriers(after.records, cargo))
    })

    checks.guard_rule("cargo is only ever inside a registered carrier of the next size", all_fit)

    // A box with no label has nobody to tell, so a notice that reached it couldn't be released.
    have_labels = after.records.all_changes(
      before.records,
      (code, _, _) => is_labeled_if_box(after, code),
    ) and after.boxes.all_changes(before.boxes, (code, _, _) => is_labeled_if_box(after, code))
    checks.guard_rule("every box has a label, and nothing else does", have_labels)

    only_boxes_are_due = after.due_days.all_changes(
      before.due_days,
      (code, _, _) => is_labeled_if_due(after, code),
    ) and after.boxes.all_changes(before.boxes, (code, _, _) => is_labeled_if_due(after, code))
    checks.guard_rule("only a box has a due day", only_boxes_are_due)

    stays_exact = exactness.stays_exact(before, after)
    checks.guard_rule("a notice covers exactly the boxes that were inside", stays_exact)
  }
}

fn stays_of(cargo: Cargo?) -> List<Stay> { cargo?.stays else [] }

fn is_labeled_if_box(state: State, code: Str) -> Bool {
  (state.records.get(code)?.kind == :box) == state.boxes.has(code)
}

fn is_labeled_if_due(state: State, code: Str) -> Bool {
  state.boxes.has(code) or not state.due_days.has(code)
}

fn fits_its_carriers(records: Records, cargo: Cargo) -> Bool {
  cargo.stays.all(
    stay => records.get(stay.carrier) is some(carrier) and cargo.kind.goes_into() == carrier.kind
  )
}
