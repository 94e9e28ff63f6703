#!/usr/bin/env python3
"""Runs large logs through the built program, $PROGRAM. An argument multiplies their sizes."""
import datetime
import json
import os
import subprocess
import sys
import time

SCALE = int(sys.argv[1]) if len(sys.argv) > 1 else 1
START = datetime.datetime(2027, 1, 1, tzinfo=datetime.timezone.utc)


def moment(minute):
    return (START + datetime.timedelta(minutes=minute)).isoformat()


def message(kind, minute, **fields):
    return json.dumps({"id": f"m{minute}", "type": kind, "sent": moment(minute), **fields})


def charge(name, amount):
    return {"name": name, "amount": amount, "currency": "USD"}


def route(number):
    return {"origin": "Busan", "destination": f"port {number}", "cargo": "tyres"}


def negotiations(count, route_count, reference_count):
    """Each is a request and a yes that give no reference, around an offer and an amendment."""
    for number in range(count):
        minute, shipment = number * 10, route(number % route_count)
        reference = f"Q-{number % reference_count}"
        charges = [charge("Freight", "1900.10"), charge("Fuel", "300"), charge("Seal", "12.50")]
        yield message("request", minute, **shipment)
        yield message("offer", minute + 1, reference=reference, expires=moment(minute + 9),
                      charges=charges, **shipment)
        yield message("amendment", minute + 2, reference=reference,
                      charges=[charge("Fuel", "310.20")], **shipment)
        yield message("acceptance", minute + 3, total={"USD": "2222.80"}, **shipment)


def one_offer(charge_count, amendment_count):
    """Every charge starts at a cent, and the last amendment leaves the first at `amendment_count`."""
    charges = [charge(f"fee {number}", "0.01") for number in range(charge_count)]
    yield message("offer", 0, reference="Q-1", charges=charges, **route(0))
    for number in range(1, amendment_count + 1):
        yield message("amendment", number, reference="Q-1", charges=[charge("fee 0", number)])
    yield message("acceptance", amendment_count + 1, reference="Q-1")


def unnumbered_charges(charge_count, added_count):
    """Every charge is a cent, and any two names are at least two slips apart."""
    names = ["fee " + "".join("abcdefghij"[int(digit)] * 2 for digit in f"{number:06}")
             for number in range(charge_count + added_count)]
    charges = [charge(name, "0.01") for name in names]
    yield message("offer", 0, reference="Q-1", charges=charges[:charge_count], **route(0))
    yield message("amendment", 1, reference="Q-1", charges=charges[charge_count:])
    yield message("acceptance", 2, reference="Q-1")


def lost_hyphens(count):
    """Every other offer is withdrawn without the hyphen in its reference, and all are accepted."""
    for number in range(count):
        minute = number * 10
        yield message("offer", minute, reference=f"Q-{number}", charges=[charge("Freight", "900")],
                      **route(number))
        if number % 2:
            yield message("withdrawal", minute + 1, reference=f"Q{number}")
        yield message("acceptance", minute + 2, reference=f"Q-{number}")


def ruling(minute, on, decision, **fields):
    return message("ruling", minute, by="Pricing desk", on=f"m{on}", decision=decision, **fields)


def settled_later(count):
    """Each quote's amendment and yes fit no offer, and are only ruled on at the end of the log."""
    for number in range(count):
        minute = number * 10
        yield message("offer", minute, reference=f"Q-{number}", charges=[charge("Freight", "900")],
                      **route(number))
        yield message("amendment", minute + 1, reference="lost", charges=[charge("Freight", "850")])
        yield message("acceptance", minute + 2, reference="lost")
        for step in 1, 2:
            yield ruling(count * 10 + minute + step, minute + step, "meant", offers=[f"m{minute}"])


def many_doubts(offer_count, change_count):
    """Each change puts every offer in doubt and is made void. Each ruling then notes the last."""
    for minute in range(offer_count):
        yield message("offer", minute, reference="Q-1", charges=[charge("Freight", "900")],
                      **route(0))
    changes = range(offer_count, offer_count + change_count)
    for minute in changes:
        yield message("amendment", minute, reference="Q-1", remove=["Fuel"])
        yield ruling(minute + change_count, minute, "void")
        yield ruling(minute + 2 * change_count, minute + 2 * change_count - 1, "noted")
    yield message("acceptance", changes.stop + 2 * change_count, refers_to="m0")


def revisions(count, per_route):
    """Each route's quote is revised again and again, amended, and accepted with a plain yes."""
    for number in range(count):
        minute, shipment = number * 10, route(number // per_route)
        earlier = {"replaces": f"m{minute - 10}"} if number % per_route else {}
        yield message("offer", minute, reference=f"Q-{number}", charges=[charge("Freight", "900")],
                      **earlier, **shipment)
        if (number + 1) % per_route == 0:
            yield message("amendment", minute + 1, charges=[charge("Freight", "850")], **shipment)
            yield message("acceptance", minute + 2, **shipment)


def followed_up(count):
    """One misaddressed amendment has many follow-ups, and as many rulings on it are refused."""
    yield message("offer", 0, reference="Q-1", charges=[charge("Freight", "900")], **route(0))
    yield message("offer", 1, reference="Q-2", charges=[charge("Fuel", "100")], **route(0))
    yield message("amendment", 2, reference="Q-1", charges=[{"name": "Fuel", "amount": "150"}])
    for minute in range(3, count + 3):
        yield message("amendment", minute, refers_to="m2", charges=[charge("Freight", "850")])
        yield ruling(minute + count, 2, "meant", offers=["m1"])
    yield message("acceptance", 2 * count + 3, reference="Q-2")


def stale_renewal(count):
    """Many lapsed offers and many newer withdrawn ones share a reference, which is extended."""
    for number in range(2 * count):
        minute = number * 10
        yield message("offer", minute, reference="Q-1", expires=moment(minute + 5),
                      charges=[charge("Freight", "900")], **route(0))
        if number >= count:
            yield message("withdrawal", minute + 1, refers_to=f"m{minute}")
    yield message("amendment", count * 20, reference="Q-1",
                  charges=[{"name": "Freight", "expires": moment(count * 30)}])
    yield message("acceptance", count * 20 + 1, refers_to=f"m{count * 10 - 10}")


def check(name, lines, deal_count, cents, exit_code=0):
    with open("large.jsonl", "w") as log:
        log.writelines(line + "\n" for line in lines)
    started = time.monotonic()
    run = subprocess.run([os.environ["PROGRAM"], "--turns", "large.jsonl"],
                         capture_output=True, text=True)
    print(f"{name}: {time.monotonic() - started:.1f} s")
    assert run.returncode == exit_code, (name, run.returncode, run.stderr[:500], run.stdout[-500:])
    assert run.stdout.count(f"AGREED at USD {cents // 100:,}.{cents % 100:02},") == deal_count, name


count = 25_000 * SCALE
check("many routes", negotiations(count, count // 50, count), count, 222280)
check("one reference", negotiations(count, count, 1), count, 222280)
check("one route", negotiations(count // 10, 1, count), count // 10, 222280)
check("many amendments", one_offer(10, count), 1, count * 100 + 9)
check("many charges", one_offer(count, 3), 1, 300 + count - 1)
check("many names to compare", unnumbered_charges(count, 100), 1, count + 100)
check("many lost hyphens", lost_hyphens(count), count // 2, 90000, exit_code=1)
check("many rulings", settled_later(count), count, 85000)
check("many doubts on one offer", many_doubts(1, count), 1, 90000)
check("many doubts on many offers", many_doubts(2000, count // 10), 1, 90000)
check("many revised quotes", revisions(count * 2, 2), count, 85000)
check("many revisions of one quote", revisions(count, count), 1, 85000)
check("many follow-ups", followed_up(count), 1, 10000, exit_code=1)
check("many offers that a renewal fits", stale_renewal(count), 0, 90000, exit_code=1)
