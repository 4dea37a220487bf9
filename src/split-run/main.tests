// These tests run the real main on a simulated machine.
import server/scenarios { CommandResult, run_command }

const lunch: Str = embed "../../examples/lunch.json"
const lunch_charges = """
  Restaurant             Orders  Alone  Share  Charge  Saving
  Noodle Bar             1        7.00   2.67    2.67    4.33
  Taqueria               2        7.00   2.67    2.67    4.33
  Pizzeria               3       15.40  11.06   10.00    5.40  capped
  Cooperative's subsidy                          1.06
  Courier's pay                                 16.40

  """

const lunch_routes = """
  Orders  Price    Time  Route (+ collects, - delivers)
  1        7.00  15m00s  Depot > Market +1 > Library -1 > Depot
  2        7.00  15m00s  Depot > Market +2 > Library -2 > Depot
  3       15.40  43m00s  Depot > Market +3 > Library > Hilltop -3 > Library > Depot
  1+2      7.50  15m00s  Depot > Market +1 +2 > Library -1 -2 > Depot
  1+3     15.90  43m00s  Depot > Market +1 +3 > Library -1 > Hilltop -3 > Library > Depot
  2+3     15.90  43m00s  Depot > Market +2 +3 > Library -2 > Hilltop -3 > Library > Depot
  1+2+3   16.40  43m00s  Depot > Market +1 +2 +3 > Library -1 -2 > Hilltop -3 > Library > Depot

  """

fn with_tool(scene: fn()) {
  scenarios.run(main, autostart: false, files: [("lunch", lunch)], scene)
}

test "a run is read from a file or from standard input" with scenarios {
  arguments = each("lunch", "-", "")
  with_tool(() => {
    expect run_command(arguments, input: lunch) == CommandResult { stdout: lunch_charges }
  })
}

test "--routes lists every subset, with the shortcuts that it takes" with scenarios {
  with_tool(() => {
    expect run_command("lunch --routes")
      == CommandResult { stdout: "{lunch_charges}\n{lunch_routes}" }
  })
}

// A ride to either side costs 3.00, and the run to both costs 9.00.
const both_ways = """
  \{
    "courier": \{ "start": "Market", "bag_capacity": 3, "rates": \{ "per_hour": 18 } },
    "travel": \{
      "places": ["West", "Market", "East"],
      "seconds": [[0, 600, 1200], [600, 0, 600], [1200, 600, 0]]
    },
    "orders": [
      \{ "restaurant": "Diner", "pickup": "Market", "dropoff": "East" },
      \{ "restaurant": "Bakery", "pickup": "Market", "dropoff": "West" },
      \{ "restaurant": "Diner", "pickup": "Market", "dropoff": "East", "cap": 1.25 }
    ]
  }
  """

const both_ways_charges = """
  Restaurant             Orders  Alone  Share  Charge  Saving
  Diner                  1+3      3.00   4.00    3.25   -0.25  capped
  Bakery                 2        3.00   5.00    5.00   -2.00
  Cooperative's subsidy                          0.75
  Courier's pay                                  9.00

  """

test "a restaurant's orders are printed as one row, which can show a loss" with scenarios {
  with_tool(() => {
    expect run_command("", input: both_ways) == CommandResult { stdout: both_ways_charges }
  })
}

fn expect_refusal(right: Str, wrong: Str, message: Str) {
  expect run_command("", input: lunch.replace(right, wrong))
    == CommandResult { exit_code: 1, stderr: "split-run: {message}\n" }
}

test "a mistake in the run is named" with scenarios {
  with_tool(() => {
    expect_refusal(
      `"cap"`,
      `"cpa"`,
      `"orders[2]": line 20: cpa isn't allowed here. Did you mean cap?`,
    )
    expect_refusal("10.00", "-1", `"orders[2].cap": can't be negative`)
    expect_refusal(`"cap": 10.00`, `"size": 4`, "order 3 doesn't fit in the bag")
    expect_refusal(`"start": "Depot"`, `"start": "Home"`, `there are no travel times for "Home"`)
  })
}

test "a mistake in the travel table is named" with scenarios {
  with_tool(() => {
    expect_refusal(`"Hilltop"]`, `"Market"]`, `the place "Market" is listed twice`)
    expect_refusal("[180, 0, 300, 1400],", "", "the travel times have 3 rows for 4 places")
    expect_refusal(", 960]", "]", `the travel times from "Library" need one entry for each place`)
    expect_refusal("720, 0]", "720, 1]", `the travel time from "Hilltop" to itself must be 0`)
    expect_refusal("960", "-960", `"travel.seconds[2][3]": must be 0 to 4294967295`)
  })
}

test "an amount is never rounded, or chosen from two" with scenarios {
  with_tool(() => {
    expect_refusal("10.00", "10.005", `"orders[2].cap": must have at most 2 digits after the point`)
    expect_refusal("10.00", `10.00, "cap": 20.00`, `"orders[2].cap": appears twice`)
  })
}

test "an order with no size takes up 1" with scenarios {
  with_tool(() => {
    // Lunch's three orders all fit in its bag of 3, so it can't be more.
    expect_refusal(`"bag_capacity": 3`, `"bag_capacity": 0`, "order 1 doesn't fit in the bag")
  })
}

test "a wrong option is reported" with scenarios {
  with_tool(() => {
    expect run_command("lunch --even")
      == CommandResult { exit_code: 2, stderr: "split-run: unknown option --even (see --help)\n" }
  })
}

test "a missing file is reported" with scenarios {
  with_tool(() => {
    expect run_command("dinner")
      == CommandResult { exit_code: 2, stderr: "split-run: \"dinner\": no such file or folder\n" }
  })
}

test "damaged input is billed or refused, and never crashes" (position: u16, byte: u8)
    with scenarios {
  var input = copy lunch.bytes
  input[Int(position) % input.size] = byte
  with_tool(() => {
    result = run_command("", input: input)
    expect result.exit_code == if result.stdout.is_empty() { 1 } else { 0 }
  })
}
