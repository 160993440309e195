"""Two zones, a day apart, in which it's about noon, so that the day can't end during a script.

This isn't a script itself. The others import it.
"""
import datetime

_NOW = datetime.datetime.now(datetime.timezone.utc)
_HOURS_SINCE_NOON = (_NOW.hour - 12) % 24

# The number in a TZ is how many hours the zone is behind UTC.
YESTERDAYS_ZONE = f"TEST{_HOURS_SINCE_NOON}"
ZONE = f"TEST{_HOURS_SINCE_NOON - 24}"

YESTERDAY = (_NOW - datetime.timedelta(hours=_HOURS_SINCE_NOON)).date()
TODAY = YESTERDAY + datetime.timedelta(days=1)
