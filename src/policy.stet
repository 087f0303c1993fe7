// The limits that the accountant sets. A record keeps those that applied when it was made.
import server/db { Tx }
import server/http { SignedIn }
import server/row
import server/verbs { Verbs }
import ./access { Accountant }
import ./rules/loss { Allowances }

pub fn add_routes(edit router: http.Router<Text>) {
  router.query("GET /policy/losses", show_allowances)
  router.change("PUT /policy/losses", set_allowances)
}

pub fn allowances(edit tx: Tx) -> Allowances {
  row.required(tx.one<Allowances>("select * from {access.policy()}"))
}

fn show_allowances(_: SignedIn<Text>, edit tx: Tx) -> Allowances { allowances(edit tx) }

fn set_allowances(accountant: Accountant, edit tx: Tx, new: Allowances) {
  tx.must_change("""
    update {access.policy_for(accountant)}
    set transfer_allowance = {new.transfer_allowance},
      packaging_allowance = {new.packaging_allowance}
    """)
}
