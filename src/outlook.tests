import server/scenarios { wait }
import ../share/weeks { march }
import ./main { play }
import ./team { busy_team }

with scenarios

test "a week's load counts its booked jobs and its live quotes, and nothing else" {
  play(() => {
    bo = busy_team().bo
    expect bo.send(Server.outlook.loads())[2..5] == [
      Load { week: march(15), crew_days: 10, booked: 6, quoted: 9 },
      Load { week: march(22), crew_days: 10, booked: 8, quoted: 3 },
      Load { week: march(29), crew_days: none, booked: 0, quoted: 3 },
    ]
    wait(24h)
    expect bo.send(Server.outlook.loads())[2].quoted == 5
  })
}
