"""The command line of the built program, $PROGRAM, and its files, for the scripts in this folder."""
import json
import os

EXAMPLE = os.path.join(os.path.dirname(os.path.abspath(__file__)), "..", "example")


def command(*options, folder=EXAMPLE, prints=None, record="record", relay=None, day="2027-01-07"):
    """The three files are those in `folder`, unless `prints` names another file of prints."""
    return [
        os.environ["PROGRAM"],
        "--day", day,
        "--closes", f"{folder}/closes.csv",
        "--prints", prints or f"{folder}/prints.csv",
        "--desks", f"{folder}/desks.json",
        "--record", record,
        *(["--relay", relay.address] if relay else []),
        *options,
    ]


def desk(name, rule="true", tolerance_ticks=2):
    return {"name": name, "address": f"{name}@firm.example", "tolerance_ticks": tolerance_ticks, "rule": rule}


def write_desks(desks, **settings):
    with open("desks.json", "w") as file:
        json.dump({"sender": "closes@firm.example", "stale_after_seconds": 900, **settings, "desks": desks}, file)


def write_closes(rows):
    write_csv("closes.csv", "instrument,close,tick_size,auction_time", rows)


def write_prints(rows):
    write_csv("prints.csv", "instrument,time,price", rows)


def write_csv(name, header, rows):
    with open(name, "w") as file:
        file.write(f"{header}\n")
        file.writelines(f"{row}\n" for row in rows)
