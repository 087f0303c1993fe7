// The limits that the accountant sets. A record keeps those that applied when it was made.
import json { Json }
import server/db { Tx }
import server/http { SignedIn }
import server/row
import server/verbs { Verbs }
import ./access
import ./roles { Accountant }
import ./rules/days { DayCount }
import ./rules/loss { Allowances }
import ./tokens { Bearer }

pub fn add_routes(edit router: http.Router<Bearer>) {
  router.query("GET /policy/losses", show_allowances)
  router.change("PUT /policy/losses", set_allowances)
  router.query("GET /policy/exports", show_exports)
  router.change("PUT /policy/exports", set_exports)
}

pub fn allowances(edit tx: Tx) -> Allowances {
  row.required(tx.one<Allowances>("select * from {access.policy()}"))
}

fn show_allowances(_: SignedIn<Bearer>, edit tx: Tx) -> Allowances { allowances(edit tx) }

fn set_allowances(accountant: Accountant, edit tx: Tx, new: Allowances) {
  tx.must_change("""
    update {access.policy_for(accountant)}
    set transfer_allowance = {new.transfer_allowance},
      packaging_allowance = {new.packaging_allowance}
    """)
}

// How many days after an export leaves its proof is due.
pub fn proof_days(edit tx: Tx) -> DayCount {
  row.required(tx.one<DayCount>("select proof_days from {access.policy()}"))
}

data ExportPolicy is Json { proof_days: DayCount }

fn show_exports(_: SignedIn<Bearer>, edit tx: Tx) -> ExportPolicy {
  ExportPolicy { proof_days: proof_days(edit tx) }
}

fn set_exports(accountant: Accountant, edit tx: Tx, new: ExportPolicy) {
  tx.must_change("update {access.policy_for(accountant)} set proof_days = {new.proof_days}")
}
