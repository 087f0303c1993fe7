// For tests that replace a token. Eve is whoever is hired first after the crew.
import tasks
import server/scenarios { TestClient, wait }
import ./requests { fill_tank, long_packaging }
import ./scenes { Crew, admin, created, hire, issue_token }

pub const eve_id = 5

// Returns a client with her new token.
pub fn replace_eves_token() -> TestClient { issue_token(admin(), eve_id) }

// Hires Eve as a brewer, and has her start a long packaging from tank 1. `meanwhile` gets her old
// token while its replacement is waiting for that. Both of those have to succeed.
pub fn while_a_replacement_waits(crew: Crew, meanwhile: concurrent fn(TestClient)) {
  path = "/tanks/{fill_tank(crew, "Pale", 30, 5)}/packagings"
  eve = hire("brewer")
  scenarios.set_peer("sql", :slow(50ms))
  _ = tasks.map_index(3, at => {
    wait(1s * at)
    match at {
      0 => { _ = created(eve.post(path, long_packaging())) }
      1 => { _ = replace_eves_token() }
      else => meanwhile(eve)
    }
  })
}
