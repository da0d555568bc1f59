// What the server saves, and the rules that every change has to follow.
import server/members
import server/saved_state
import server/store
import ./records { Class, Name }
import ./roles
import ./roles { Role }

pub type State {
  pub names: store.Table<Text, Name> = store.Table(),  // of tutors and directors, by account id
  pub classes: store.Table<Text, Class> = store.Table(),
}

pub State is store.Tables

pub const database = saved_state.Database<State>.new()

// People sign in with an email address that they've shown is theirs. Their session is in a cookie.
pub const store_options: saved_state.Options = saved_state.Options {
  members: members.Options {
    token_transport: :cookie,
    names: :confirmed_emails,
    top_role: Role.director.rank(),  // so that a director who leaves can be removed by another
  },
}

pub State is saved_state.Stored {
  keeps_members = true
  keeps_jobs = true
  staff_role = Role.director.rank()

  // This runs after every change, and nothing is saved if a rule is broken. Each `proved require`
  // has the prover show that no mutation can break that rule.
  fn rules(before: State, after: State, edit tx: saved_state.Tx) {
    State { names, classes } = after
    is_director = roles.is_director(tx.role)

    only_own_name = names.all_changes(before.names, (id, _, _) => id == tx.user_id)
    tx.guard_rule("only a director names someone else", only_own_name or is_director)

    same_classes = classes.all_changes(before.classes, (_, _, _) => false)
    kept_classes = tx.keeps_rule("only a director sets up classes", same_classes or is_director)
    proved require kept_classes
  }
}
