// The service's limits, and the reason for each. The bounds on one value, such as a name, a length
// or a count of copies, are in its type.
import server/http

// ## Quotas
// Anyone can sign up, and all of the data is in memory, so these bound what one account can save.
// Going over one gets 409 with its message. The store only takes a literal for that, so the
// message can't be built from the number, and limits.tests compares the two.

pub data Quota { most: Int, message: Literal }

pub const devices = Quota { most: 1_000, message: "You can create 1,000 devices." }
pub const seats = Quota { most: 1_000, message: "A team can have 1,000 members." }

// A plan's time and memory grow with each of these.
pub const papers = Quota { most: 100, message: "A device can have 100 papers." }
pub const countries = Quota { most: 250, message: "A device can have 250 countries." }
pub const statements = Quota { most: 500, message: "A device can have 500 statements." }

pub const statement_bytes = Quota {
  most: 8_000_000,
  message: "A device's statements can take 8 MB.",
}

// A plan reads every leaflet that's in stock.
pub const holdings = Quota { most: 500, message: "A device can have stock of 500 leaflets." }
pub const stock_bytes = Quota { most: 48_000_000, message: "The leaflets in stock can take 48 MB." }

// What's released is kept for good, and one small request can add megabytes to it.
pub const revisions = Quota { most: 10_000, message: "A device can have 10,000 revisions." }

pub const history_bytes = Quota {
  most: 1_000_000_000,
  message: "A device's releases can take 1 GB.",
}

// ## Plans

// Leaflets repeat each other's texts, so a set can be far larger than its requirements. A larger
// one blocks the plan.
pub const set_bytes = 16_000_000

// The search for fewer leaflets is limited in steps and not in time, so that it always gives the
// same answer. An approver relies on that to release the very plan that they reviewed.
pub const search_steps = 100_000_000

// ## Requests

// Only a statement, with all of its translations, needs a large body.
pub const body_bytes = 65_536
pub const statement_body = http.Options { max_body: 1_000_000 }

// For a route that loads whole leaflets or revisions. One that holds all of a device's stock, its
// requirements and a set can take nearly all of the usual 256 MiB, if the texts are short.
pub const more_memory = http.Options { memory: 1 << 30 }

// For a route that judges all of the stock in every country, as a plan and an order do. At the
// quotas, that can take longer than the usual 30 seconds.
pub const more_memory_and_time = http.Options { ..more_memory, time_limit: 2m }

// ## Replies

// One mistake can cause a problem for every statement in every country.
pub const listed_problems = 200

// A revision can list 500 leaflets in stock, each with 250 countries.
pub const revisions_per_page = 20

// Any manager can seat a member, with up to 676 countries, so no quota bounds a member's list.
pub const devices_per_page = 1_000
pub const device_page_bytes = 1_000_000
