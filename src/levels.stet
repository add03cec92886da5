// Says which months are rated, and how their prices compare.
import ./links { Links }

// `logs` has the logarithm of each month's price level, or none if it's unrated. `links` has the
// pairs of months whose comparisons were averaged into those.
pub data Levels { logs: List<F64?>, links: Links }

pub fn Levels.is_rated(self, month: Size) -> Bool { @logs[month] is not none }

// The same for every month at once, as claims put it.
pub spec fn Levels.are_rated(self) -> [Bool] { @logs.map(log => log is not none) }

pub fn Levels.first_rated(self) -> Size? { @logs.find_where(log => log is not none) }

// Returns the logarithm of the ratio of two months' prices, if both are rated.
pub fn Levels.log_change(self, from: Size, to: Size) -> F64? {
  require from < @logs.size, to < @logs.size
  claim if @logs[from] == 0.0 and @logs[to] == 0.0 { result == 0.0 }

  (try @logs[to]) - (try @logs[from])
}
