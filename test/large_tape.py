#!/usr/bin/env python3
"""Pipes 2 million trades, with conditions and amendments, through the built program, $PROGRAM."""
import os
import subprocess

from program import command, desk, write_closes, write_desks

INSTRUMENTS, TRADES_EACH = 20_000, 100
names = [f"S{number:05}" for number in range(INSTRUMENTS)]

write_closes(f"{name},100.00,0.01,2027-01-07T16:00:00Z" for name in names)
write_desks([desk("control")], excluded_conditions=["I"])

# Every instrument has these rows. Its last trade is an odd lot, the one before that is cancelled,
# and the one before that is corrected to 3 ticks off. The amendments are at the file's two ends.
rows = ["2027-01-07T16:30:00Z,100.03,@,97,correct"]
for turn in range(TRADES_EACH):
    time = f"2027-01-07T15:{58 + turn // 60}:{turn % 60:02}Z"
    rows.append(f"{time},100.00,{'@ I' if turn == 99 else '@'},{turn},")
rows += ["2027-01-07T16:10:00Z,,,98,cancel", "2027-01-07T16:20:00Z,100.01,@,97,correct"]

os.mkdir("record")


def check(columns, rows, last_sale_time, kinds=("far_from_close",), corrected_each=1):
    report = subprocess.check_output(
        command("--dry-run", folder=".", prints="/dev/stdin"),
        input=f"{columns}\n" + "".join(f"{name},{row}\n" for row in rows for name in names),
        text=True, timeout=40,
    )
    assert report.splitlines()[:2] == [
        f"Closing prices for 2027-01-07: {len(kinds) * INSTRUMENTS:,} exceptions",
        f"Trades: 2000000, cancelled: 20000, corrected: {corrected_each * INSTRUMENTS}, excluded: 20000",
    ]
    for kind in kinds:
        cell = kind.ljust(max(map(len, kinds)))
        assert report.count(f"{cell}  100.00     100.03      3  {last_sale_time}") == INSTRUMENTS


columns = "instrument,time,price,condition,trade_id,action"
check(columns, rows, "2027-01-07T15:59:37Z")

# The same again, with the winning correction giving its trade another time.
moved = "2027-01-07T15:59:50Z"
check(f"{columns},corrected_time", [f"{rows[0]},{moved}"] + [f"{row}," for row in rows[1:]], moved)

# And again, with each instrument's first ten trades stamped after the auction, and moved to before it.
late = [f"2027-01-07T16:05:00Z,101.00,@,{turn},," for turn in range(10)]
late += [f"2027-01-07T16:10:00Z,101.00,@,{turn},correct,2027-01-07T15:59:{30 + turn}Z" for turn in range(10)]
check(
    f"{columns},corrected_time", late + [f"{row}," for row in rows[:1] + rows[11:]], "2027-01-07T15:59:37Z",
    kinds=("far_from_close", "moved_before_auction"), corrected_each=11,
)
