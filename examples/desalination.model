# A reverse-osmosis plant: parallel pressure vessels, each a row of membrane cells that seawater
# flows along. It's a sample to scout, with plausible physics, and not a design tool.
const hours = 48
const vessels = 16
const cells = 200
const bands = 10

const seawater = 35          # g/L
const feed_flow = 9000       # L/h into each vessel
const area = 260 / cells     # m2 of membrane in a cell
const permeability = 1.1     # L/(m2 h bar)
const leakage = 0.06         # L/(m2 h)
const mass_transfer = 140    # L/(m2 h)

var salt[vessels, cells + 1]
var flow[vessels, cells + 1]
var flux[vessels, cells]
var fouling[vessels, cells]
var smoothed[cells]
var flux_bands[bands]
var readings[hours * vessels]
var reading = 0
var wall_salt = 0
var water_made = 0
var salt_passed = 0

fn osmotic_pressure(concentration) {
  return 0.74 * concentration + 0.0011 * concentration * concentration
}

# Salt piles up at the membrane and pushes back, so the flux is found by iteration.
fn water_flux(pressure, concentration, resistance) {
  var guess = 10
  var change = 1
  while abs(change) > 1e-6 {
    let drive = pressure - osmotic_pressure(concentration * exp(guess / mass_transfer))
    change = max(0, permeability * drive / resistance) - guess
    guess += 0.7 * change
  }
  return guess
}

for hour in 0..hours {
  let feed = seawater + sin(hour / 2)

  # March down each vessel. What one cell leaves is the next one's feed.
  for v in 0..vessels {
    salt[v, 0] = feed
    flow[v, 0] = feed_flow * (1 - v / vessels / 10)
    for c in 0..cells {
      flux[v, c] = water_flux(60 - 2 * c / cells, salt[v, c], 1 + fouling[v, c])
      flow[v, c + 1] = flow[v, c] - flux[v, c] * area
      salt[v, c + 1] = salt[v, c] * flow[v, c] / flow[v, c + 1]
    }
    readings[reading] = salt[v, cells]
    reading += 1
  }

  # Add up the product, and let the membranes foul.
  for v in 0..vessels {
    for c in 0..cells {
      wall_salt = salt[v, c] * exp(flux[v, c] / mass_transfer)
      water_made = water_made + flux[v, c] * area
      salt_passed += leakage * wall_salt * area
      flux_bands[min(floor(flux[v, c] / 4), bands - 1)] += 1
      fouling[v, c] += 1e-6 * wall_salt * flux[v, c]
    }
  }

  # Deposits creep to neighboring cells.
  for v in 0..vessels {
    for c in 1..cells - 1 {
      smoothed[c] = (fouling[v, c - 1] + 8 * fouling[v, c] + fouling[v, c + 1]) / 10
    }
    for c in 1..cells - 1 { fouling[v, c] = smoothed[c] }
  }
}

print "fresh water, m3:", floor(water_made / 1000)
print "its salt, mg/L:", floor(1000 * salt_passed / water_made)
