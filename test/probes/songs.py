"""Codes for songs that are made of Morning Commute, in the g2 layout of groove_code.stet."""

# Each street's kind of car, interval and first step. Its switches follow in the code.
STREAMS = {"main": "073", "harbor": "340", "garden": "2f7", "depot": "47c", "mill": "57c"}
EVERY_STREET = tuple(STREAMS)
LIGHTS_AND_PITCHES = "09c98949a5e525d8a5" + "357608410"
SWING_AND_KEY = "1491"


def section(bars, muted=(), closed=()):
    streams = "".join(
        f"{cars}{(street not in closed) + 2 * (street in muted)}" for street, cars in STREAMS.items()
    )
    return f"{bars - 1:x}{streams}{LIGHTS_AND_PITCHES}"


def song(sections, tempo=100):
    return f"g2-{tempo:02x}{SWING_AND_KEY}{len(sections)}{''.join(sections)}"
