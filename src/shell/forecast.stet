// Where an order with a goal would stop, for trim.
part of shell

// The shell as an order would leave it, and how long that would take with all the shares.
pub data Forecast { shell: Shell, seconds: Int }

// Supposes that nothing else changes. Returns none if the order would move nothing.
pub fn Shell.forecast(self, index: Int, goal: Goal, depth: Depth) -> Forecast? {
  spec stop = @stop(index, goal, @excess(goal), depth)
  claim (result is none) == (stop == @chambers[index].liquid)
  claim if result is some(forecast) { has_only_changed(self, forecast.shell, index, stop) }

  target = @target_for(index, goal, depth)
  change = target - @chambers[index].liquid
  if change == 0 { return none }

  var chambers = @chambers
  chambers[index].liquid = target
  rate = if change < 0 { @out_rate(depth) } else { @in_rate() }
  Forecast { shell: Shell { chambers }, seconds: change.abs().ceil_div(total_shares * rate) }
}
