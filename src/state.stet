// What the server saves, and the rules that it follows. Rows are held in memory, and each change is
// synced to a log on disk before the reply is sent.
import server/members
import server/saved_state
import server/store
import ./roles { Role }

// A form shows the message that follows each `where`.
pub type UserName = Text
  where not it.is_blank() and it.char_count() <= 100, "Enter a name of up to 100 characters."

pub type ItemText = Text
  where not it.is_blank() and it.char_count() <= 1_000, "Enter an item of up to 1,000 characters."

pub data Item { text: ItemText, author_id: Text, is_approved: Bool = false }

// Every user may see all of these rows. In a table that would hurt to leak, make them private.
pub type State {
  // By user id. Show these to others, and not email addresses.
  pub names: store.Table<Text, UserName> = store.Table(),
  pub items: store.Table<Text, Item> = store.Table(),  // by id
}

pub State is store.Tables

pub const database = saved_state.Database<State>.new()

// Users sign in with an email address that they've shown is theirs. Their session is in a cookie.
pub const store_options: saved_state.Options = saved_state.Options {
  members: members.Options {
    token_transport: :cookie,
    names: :confirmed_emails,
    // So that an admin who leaves can be removed by another. Any admin can then demote or disable
    // the rest, so say that in your README.
    top_role: Role.admin.rank(),
  },
}

pub State is saved_state.Stored {
  keeps_members = true
  keeps_jobs = true
  staff_role = Role.secretary.rank()  // The lowest rank for an export that takes `Staff`.

  // This runs after every change, whichever mutation, job or sign-up made it. If a rule is broken,
  // nothing is saved. To add a rule, copy one of these, and test it in state.tests.
  fn rules(before: State, after: State, edit tx: saved_state.Tx) {
    // A new table won't compile until it's listed here. Give it a rule, or write `name: _`.
    State { names, items } = after

    only_own_name = names.all_changes(before.names, (member_id, _, _) => member_id == tx.user_id)
    tx.guard_rule(
      "only staff can set someone else's name",
      only_own_name or tx.role >= Role.secretary.rank(),
    )

    is_author = items.all_new_values(before.items, item => item.author_id, id => id == tx.user_id)
    kept_authors = tx.keeps_rule("nobody can put an item in someone else's name", is_author)

    // No mutation breaks that rule. `stet prove` shows it, and a release needs that.
    proved require kept_authors

    not_own_approval = items.all_new_values(
      before.items,
      item => (item.is_approved, item.author_id),
      approval => approval != (true, tx.user_id),
    )
    tx.guard_rule("nobody can approve their own item", not_own_approval)

    // All that another user can do to an item is approve it. `old_item` is none for one that's
    // being added.
    only_own_items = items.all_changes(before.items, (_, old_item, new_item) => {
      previous = old_item else return true
      var approved = copy previous
      approved.is_approved = true
      previous.author_id == tx.user_id or new_item == approved
    })

    tx.guard_rule("only its author can edit or remove an item", only_own_items)
  }
}
