# tomllib comes with Python 3.11, so there's nothing to fetch.
