// Calls a dance recital from backstage: who to dress, line up and send on, and what to do when
// someone won't be ready. The caller keeps the screens and the clock.

import ./src/recital { BadRecital, Recital }

// One performance of a recital.
pub type Show { recital: Recital }

// Copies the recital, so the caller needn't keep it.
export fn Show.new(recital: Recital) -> Show fails BadRecital {
  recital.validate()
  Show { recital }
}

// Says in English what's wrong with a recital.
export fn explain_bad_recital(problem: BadRecital) -> Text { "{problem}" }
