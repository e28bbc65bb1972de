#!/usr/bin/env python3
"""Plans two cities of Madrid's size, and checks what's printed against the rules and a model."""
import os
import random
import re
import subprocess
from collections import namedtuple
from functools import lru_cache

STATIONS, MINUTES, FLEET, MOST_DOCKS, MOVES, AT_LEAST = 600, 360, 5000, 1000, 1000, 3
ROUNDING = 0.00005 + 1e-9  # Half of the last place printed, and the error of the floats here.

Station = namedtuple("Station", "name docks chances")


@lru_cache(maxsize=None)
def follow(docks, start, chances):
    """Follows the chance of each stock forward in time, where the program works backward."""
    stocks = [float(stock == start) for stock in range(docks + 1)]
    no_bike = no_dock = 0
    for of_rental, of_return in chances:
        no_bike += stocks[0] * of_rental
        no_dock += stocks[docks] * of_return
        after = [chance * (1 - of_rental - of_return) for chance in stocks]
        for stock, chance in enumerate(stocks):
            after[max(stock - 1, 0)] += chance * of_rental
            after[min(stock + 1, docks)] += chance * of_return
        stocks = after
    return no_bike, no_dock, no_bike + no_dock


def random_station(rng, number):
    most_rentals, most_returns = rng.randrange(1, 3000), rng.randrange(1, 3000)
    chances = [
        (rng.randrange(most_rentals) / 10_000, rng.randrange(most_returns) / 10_000)
        for _ in range(MINUTES)
    ]
    street = rng.choice(["Sol", "Ópera", "Plaza de España"])
    return Station(f"{street} {number}", rng.randrange(46), tuple(chances))


def unrounded(rng, station):
    """Gives it chances as a script writes them, many with an exponent or over 18 places."""
    chances = [tuple(chance * rng.random() for chance in pair) for pair in station.chances]
    return station._replace(chances=tuple(chances))


def write_files(rng, city):
    with open("stations.csv", "w", encoding="utf-8") as file:
        file.write("station,working_docks\n")
        file.writelines(f"{station.name},{station.docks}\n" for station in city)

    rows = [
        f"{station.name.upper()},{6 + minute // 60}:{minute % 60:02},{of_rental},{of_return}\n"
        for station in city
        for minute, (of_rental, of_return) in enumerate(station.chances)
    ]
    rng.shuffle(rows)
    with open("chances.csv", "w", encoding="utf-8") as file:
        file.write("station,time,rental,return\n")
        file.writelines(rows)


def cells(line):
    return re.split(" {2,}", line.strip())


def check_figures(label, printed, expected):
    assert len(printed) == len(expected), (label, printed)
    for cell, figure in zip(printed, expected):
        assert abs(float(cell) - figure) <= ROUNDING, (label, printed, expected)


def check_division(city, table):
    """Checks every cell, and returns each station's row."""
    title, header, *rows, last = map(cells, table.splitlines())
    assert title == ["Recommended division"]
    assert header == ["Station", "Docks", "Bikes", "No bike", "No dock", "Total"]
    assert len(rows) == len(city)

    expected = []
    for station, (name, docks, bikes, *figures) in zip(city, rows):
        assert (name, docks) == (station.name, str(station.docks)), (name, docks)
        assert 0 <= int(bikes) <= station.docks, name
        expected.append(follow(station.docks, int(bikes), station.chances))
        check_figures(name, figures, expected[-1])

    all_docks = sum(station.docks for station in city)
    all_bikes = sum(int(row[2]) for row in rows)
    assert last[:3] == ["All stations", str(all_docks), str(all_bikes)], last
    check_figures("All stations", last[3:], [sum(column) for column in zip(*expected)])
    return rows


def check_curve(rng, station, table, division_row):
    """Checks the recommended stock and one other, and returns each stock's total."""
    title, header, *rows = map(cells, table.splitlines())
    noun = "dock" if station.docks == 1 else "docks"
    assert title == [f"{station.name} ({station.docks:,} working {noun})"], title
    assert header == ["Bikes", "No bike", "No dock", "Total"], title
    assert [int(row[0]) for row in rows] == list(range(station.docks + 1)), title
    assert [row for row in rows if len(row) != 4] == [division_row[2:] + ["<- recommended"]], title

    start = rng.randrange(station.docks + 1)
    check_figures((title, start), rows[start][1:4], follow(station.docks, start, station.chances))
    return [float(row[3]) for row in rows]


def run(*options):
    command = [os.environ["PROGRAM"], "--fleet", str(FLEET), "stations.csv", "chances.csv"]
    return subprocess.check_output(command + list(options), encoding="utf-8")


def check_city(rng, city):
    """Checks the plan, and returns it as it was printed."""
    write_files(rng, city)
    output = run()
    *tables, division, summary = output.split("\n\n")
    assert len(tables) == STATIONS

    # Bikes should be scarce here, or the stations wouldn't compete for them.
    division_rows = check_division(city, division)
    assert sum(int(row[2]) for row in division_rows) == FLEET
    assert summary == f"Fleet of {FLEET}: {FLEET} at stations, 0 in the depot\n", summary

    gains, losses = [0], []  # The depot gains nothing from a bike.
    for station, table, row in zip(city, tables, division_rows):
        totals, stock = check_curve(rng, station, table, row), int(row[2])
        if stock < station.docks:
            gains.append(totals[stock] - totals[stock + 1])
        if stock > 0:
            losses.append(totals[stock - 1] - totals[stock])

    assert max(gains) - min(losses) <= 4 * ROUNDING, "moving a bike would improve the division"
    return output


def check_work(city, counts, plan, *options):
    """Checks that the work can be done and adds up, and returns its stocks, moves and riders."""
    output = run("--tonight", "tonight.csv", *options)
    assert output.startswith(plan + "\n")
    table, summary = output[len(plan) + 1 :].split("\n\n")
    title, header, *rows = map(cells, table.splitlines())
    assert title == ["Tonight's work"]
    assert header == ["Station", "Now", "Collect", "Drop", "Morning"]

    listed = {row[0]: int(row[4]) for row in rows}
    stocks = [listed.get(station.name, now) for station, now in zip(city, counts)]
    assert all(0 <= stock <= station.docks for station, stock in zip(city, stocks))
    assert rows == [
        [station.name, str(now), str(max(now - stock, 0)), str(max(stock - now, 0)), str(stock)]
        for station, now, stock in zip(city, counts, stocks)
        if now != stock
    ]

    moves_line, depot_line, last_line = summary.splitlines()
    collected, dropped = (sum(int(row[column]) for row in rows) for column in (2, 3))
    moves = max(collected, dropped)
    assert moves_line == f"Moves: {moves} ({collected} collected, {dropped} dropped)"
    assert sum(stocks) <= FLEET
    assert depot_line == f"Depot: {FLEET - sum(counts)} now, {FLEET - sum(stocks)} in the morning"

    pattern = r"Disappointments: (\S+) without the work, (\S+) with it"
    figures = re.fullmatch(pattern, last_line).groups()
    expected = [
        sum(follow(each.docks, stock, each.chances)[2] for each, stock in zip(city, starts))
        for starts in (counts, stocks)
    ]
    check_figures(last_line, figures, expected)
    return stocks, moves, figures[1]


def check_nights(rng, city, plan):
    counts = [rng.randint(0, station.docks * 2 // 3) for station in city]
    rows = [f"{station.name},{now}\n" for station, now in zip(city, counts)]
    rng.shuffle(rows)
    with open("tonight.csv", "w", encoding="utf-8") as file:
        file.writelines(["station,bikes\n"] + rows)

    *_, division, _ = plan.split("\n\n")
    _, moves, riders = check_work(city, counts, plan)
    assert moves > MOVES and riders == cells(division.splitlines()[-1])[-1]

    check_limited_night(city, counts, plan, [0] * STATIONS)
    minimums = [min(AT_LEAST, station.docks) for station in city]
    assert any(now < minimum for now, minimum in zip(counts, minimums))
    check_limited_night(city, counts, plan, minimums, "--at-least", str(AT_LEAST))


def check_limited_night(city, counts, plan, minimums, *options):
    terms = ["--moves", str(MOVES), "--worth", "0.05", *options]
    stocks, moves, _ = check_work(city, counts, plan, *terms)
    assert moves == MOVES
    assert all(stock >= minimum for stock, minimum in zip(stocks, minimums))

    # Above the minimums, no bike that's dropped would save more elsewhere, and none that's left is
    # missed less than one that's collected. The depot gains and loses nothing.
    tables = plan.split("\n\n")[:STATIONS]
    dropped, collected, gains = [], [], [0]
    losses = [0] if sum(stocks) < FLEET else []
    for table, now, stock, minimum in zip(tables, counts, stocks, minimums):
        totals = [float(cells(line)[3]) for line in table.splitlines()[2:]]
        savings = [fewer - more for fewer, more in zip(totals, totals[1:])]
        dropped += savings[max(now, minimum) : stock]
        collected += savings[stock:now]
        gains += savings[stock:]
        losses += savings[minimum:stock]

    assert max(gains) - min(dropped) <= 4 * ROUNDING, "another drop would be better"
    assert max(collected) - min(losses) <= 4 * ROUNDING, "another bike would be missed less"


rng = random.Random(2027)
city = [random_station(rng, number) for number in range(STATIONS)]
check_nights(random.Random(2028), city, check_city(rng, city))

city = [unrounded(rng, station) for station in city]
city[0] = city[0]._replace(docks=MOST_DOCKS)
check_city(rng, city)
