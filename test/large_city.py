#!/usr/bin/env python3
"""Plans a city of Madrid's size, and checks what's printed against the rules and a model."""
import os
import random
import re
import subprocess

STATIONS, MINUTES, FLEET = 600, 360, 5000
ROUNDING = 0.00005 + 1e-9  # Half of the last place printed, and the error of the floats here.


def follow(docks, start, chances):
    """Follows the chance of each stock forward in time, where the program works backward."""
    stocks = [float(stock == start) for stock in range(docks + 1)]
    no_bike = no_dock = 0
    for of_rental, of_return in chances:
        no_bike += stocks[0] * of_rental
        no_dock += stocks[docks] * of_return
        after = [chance * (1 - of_rental - of_return) for chance in stocks]
        for stock, chance in enumerate(stocks):
            after[max(stock - 1, 0)] += chance * of_rental
            after[min(stock + 1, docks)] += chance * of_return
        stocks = after
    return no_bike, no_dock, no_bike + no_dock


def random_station(rng):
    most_rentals, most_returns = rng.randrange(1, 3000), rng.randrange(1, 3000)
    chances = [
        (rng.randrange(most_rentals) / 10_000, rng.randrange(most_returns) / 10_000)
        for _ in range(MINUTES)
    ]
    return rng.randrange(46), chances


def run_program(city):
    with open("stations.csv", "w") as station_file, open("chances.csv", "w") as chance_file:
        station_file.write("station,working_docks\n")
        chance_file.write("station,time,rental,return\n")
        for name, (docks, chances) in enumerate(city):
            station_file.write(f"{name},{docks}\n")
            for minute, (of_rental, of_return) in enumerate(chances):
                time = f"{6 + minute // 60}:{minute % 60:02}"
                chance_file.write(f"{name},{time},{of_rental},{of_return}\n")
    command = [os.environ["PROGRAM"], "--fleet", str(FLEET), "stations.csv", "chances.csv"]
    return subprocess.check_output(command, text=True)


rng = random.Random(2027)
city = [random_station(rng) for _ in range(STATIONS)]
*tables, division, summary = run_program(city).split("\n\n")
stocks = [int(row.split()[2]) for row in division.splitlines()[2:-1]]
assert len(tables) == len(stocks) == STATIONS

assigned, depot = map(int, re.search(r"(\d+) at stations, (\d+) in the depot", summary).groups())
assert assigned == sum(stocks) and assigned + depot == FLEET
assert depot == 0, "bikes should be scarce here, or the stations wouldn't compete for them"

gains, losses = [0], []  # The depot gains nothing from a bike.
for name, ((docks, chances), table, stock) in enumerate(zip(city, tables, stocks)):
    rows = table.splitlines()[2:]
    assert len(rows) == docks + 1 and 0 <= stock <= docks, name
    assert [at for at, row in enumerate(rows) if "recommended" in row] == [stock], name

    curve = [[float(cell) for cell in row.split()[1:4]] for row in rows]
    start = rng.randrange(docks + 1)
    for printed, expected in zip(curve[start], follow(docks, start, chances)):
        assert abs(printed - expected) <= ROUNDING, (name, start, printed, expected)

    totals = [total for _, _, total in curve]
    if stock < docks:
        gains.append(totals[stock] - totals[stock + 1])
    if stock > 0:
        losses.append(totals[stock - 1] - totals[stock])

assert max(gains) - min(losses) <= 4 * ROUNDING, "moving a bike would improve the division"
