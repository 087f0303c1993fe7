// Signing in, and making sure that nothing is saved with a token once it has been replaced.
import error
import keys
import sql { Row }
import server/auth
import server/db { Tx }
import server/http { SignedIn }
import ./access
import ./roles { Role }

// The first migration adds this account.
const admin_id = 1

// Who sent a request, and with which token. ADMIN_TOKEN isn't stored, so it has no hash.
pub type Bearer { pub readonly account_id: Int, token_hash: [u8; 32]? }

// The library keeps idempotency keys under this.
fn Bearer.name(self) -> Text { "{@account_id}" }

pub data TokenOwner is Row { id: Int, role: Role }

// The admin's token is a setting. Every other is stored, as its hash.
pub fn sign_in(request: http.SignInRequest, admin_token: keys.Key) -> auth.SignIn<Bearer> {
  proof = auth.verify_key("ADMIN_TOKEN", request.bearer(), admin_token) catch e {
    return auth.key_unavailable(e)
  }

  if proof is not none {
    admin = Bearer { account_id: admin_id, token_hash: none }
    return auth.by_proof_lookup_with_id(proof, _ => :found(admin, Int(Role.admin)), Bearer.name)
  }

  auth.by_hash_with_id(request.bearer(), hash => {
    owner = access.owner_of_token(hash) else return :unknown
    :found(Bearer { account_id: owner.id, token_hash: hash }, Int(owner.role))
  }, Bearer.name)
}

// Each account has one of these advisory locks. Its writes share that, and a replacement of its
// token takes it alone. Its row's lock isn't enough, since Postgres lets new sharers of a row pass
// a waiting update for as long as they keep coming.
const token_locks: Sql = "current_schema() || ' token'"

type Transaction = writing | read_only

// Takes a share of the account's lock, unless the transaction is read-only, and says which it is.
// That's one statement, since every write pays for it.
fn share_lock(edit tx: Tx, account_id: Int) -> Transaction {
  taken = tx.one<Text>("""
    select pg_advisory_xact_lock_shared(hashtextextended({token_locks}, {account_id}))
    where current_setting('transaction_read_only') = 'off'
    """)
  if taken is none { :read_only } else { :writing }
}

// `sign_in` only saw the request's headers. This fails if the token has since been replaced, and
// otherwise makes a replacement wait for the commit.
pub fn hold(edit tx: Tx, caller: SignedIn<Bearer>) {
  hash = caller.id.token_hash else return
  own_row = access.own_account(caller)
  found = match share_lock(edit tx, caller.id.account_id) {
    // The snapshot is from before any wait for that lock, so a plain read would miss a replacement
    // during it.
    :writing => tx.one<Int>("select id from {own_row} where token_hash = {hash} for share")

    // Before the library refuses a body that's too large, it admits the caller in a read-only
    // transaction. Postgres won't lock a row there, and nothing can be saved.
    :read_only => tx.one<Int>("select id from {own_row} where token_hash = {hash}")
  }

  if found is none { fail error.new(401, "That token has been replaced.") }
}

// Waits for the account's writes that are under way, and holds up new ones until the commit.
pub fn pause_writes(edit tx: Tx, id: Int) {
  tx.execute("select pg_advisory_xact_lock(hashtextextended({token_locks}, {id}))")
}
