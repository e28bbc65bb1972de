// The crew's list, with --moves and --worth.
import server/scenarios
import ../main { with_tool }
import ./towns { Town, three_stations, three_stations_count, two_idle_stations, two_stations }

test "with no limit, the work reaches the recommended division" with scenarios {
  limit =
    each("", "--moves 4", "--moves +5", "--moves 99999999999999999999", "--worth 0", "--at-least 0")
  work = """
    Station             Now  Collect  Drop  Morning
    Lavapiés              0        0     4        4
    Ópera                 3        1     0        2
    Nuevos Ministerios    2        2     0        0

    Moves: 4 (3 collected, 4 dropped)
    Depot: 1 now, 0 in the morning
    Disappointments: 6.0194 without the work, 1.4708 with it
    """
  with_tool(() => {
    expect three_stations.run_tonight(three_stations_count, "--fleet 6 --brief {limit}")
      == three_stations.plan_and_work("--fleet 6 --brief", work)
  })
}

test "with too few moves, those that matter most are made" with scenarios {
  counts = "bikes;nota;Station\r\n2;;nuevos ministerios\r\n0;vacía; LAVAPIÉS \r\n\r\n3;;Ópera\r\n"
  work = """
    Station             Now  Collect  Drop  Morning
    Lavapiés              0        0     3        3
    Ópera                 3        1     0        2
    Nuevos Ministerios    2        2     0        0

    Moves: 3 (3 collected, 3 dropped)
    Depot: 1 now, 1 in the morning
    Disappointments: 6.0194 without the work, 1.8819 with it
    """
  with_tool(() => {
    expect three_stations.run_tonight(counts, "--fleet 6 --brief --moves 3")
      == three_stations.plan_and_work("--fleet 6 --brief", work)
  })
}

test "a move that saves exactly its worth isn't made, and the curves still come first"
    with scenarios {
  worth = each("0.65", "0,65", "6.5e-1", "0.6500000000000000009", "1")
  counts = "station,bikes\nSol,1\nAtocha,2\n"
  work = """
    Station  Now  Collect  Drop  Morning
    Sol        1        0     1        2
    Atocha     2        1     0        1

    Moves: 1 (1 collected, 1 dropped)
    Depot: 0 now, 0 in the morning
    Disappointments: 1.5500 without the work, 0.4000 with it
    """
  with_tool(() => {
    expect two_stations.run_tonight(counts, "--fleet 3 --worth {worth}")
      == two_stations.plan_and_work("--fleet 3", work)
  })
}

test "an idle bike is used before the depot's, and ties favor the first-listed station"
    with scenarios {
  counts = "station,bikes\nSol,0\nColón,0\nRetiro,1\nPrado,1\n"
  work = """
    Station  Now  Collect  Drop  Morning
    Sol        0        0     1        1
    Prado      1        1     0        0

    Moves: 1 (1 collected, 1 dropped)
    Depot: 1 now, 1 in the morning
    Disappointments: 1.0000 without the work, 0.5000 with it
    """
  with_tool(() => {
    expect two_idle_stations.run_tonight(counts, "--fleet 3 --brief --moves 1")
      == two_idle_stations.plan_and_work("--fleet 3 --brief", work)
  })
}

test "a bike that does no harm stays where it stands" with scenarios {
  counts = "station,bikes\nSol,2\nColón,1\nRetiro,2\nPrado,0\n"
  work = """
    Nothing to move

    Moves: 0 (0 collected, 0 dropped)
    Depot: 1 now, 1 in the morning
    Disappointments: 0.0000 without the work, 0.0000 with it
    """
  with_tool(() => {
    expect two_idle_stations.run_tonight(counts, "--fleet 6 --brief")
      == two_idle_stations.plan_and_work("--fleet 6 --brief", work)
  })
}

test "a bike that does harm goes to the depot, if that's worth a move" with scenarios {
  chances = """
    station,time,rental,return
    Sol,08:00,0.5,0
    Colón,08:00,0,0.3
    Retiro,08:00,0,0.6
    Prado,08:00,0,0.4
    """
  town = Town { ..two_idle_stations, chances }
  counts = "station,bikes\nSol,0\nColón,2\nRetiro,2\nPrado,2\n"
  work = """
    Station  Now  Collect  Drop  Morning
    Sol        0        0     1        1
    Retiro     2        1     0        1
    Prado      2        1     0        1

    Moves: 2 (2 collected, 1 dropped)
    Depot: 0 now, 1 in the morning
    Disappointments: 1.8000 without the work, 0.3000 with it
    """
  with_tool(() => {
    expect town.run_tonight(counts, "--fleet 6 --brief --moves 5 --worth 0.3")
      == town.plan_and_work("--fleet 6 --brief", work)
  })
}
