// What a search hands to a report.
import ./blend { Credit }
import ./dye { Parts, whole }

// Where each part of a sample came from.
pub data Findings {
  credits: List<Credit>,
  opening: Parts,     // It was in the plant before the log began.
  unlogged: Parts,    // It was seen where the log has no ore.
  surplus: Parts,     // A measurement added it.
  unfollowed: Parts,  // It was swept, or was left when the search ended.
} where credits.sum(credit => credit.parts) + opening + unlogged + surplus + unfollowed == whole
