# Draws the chances for generated studies.
from fractions import Fraction


def some_chance(rng, most_places):
    if rng.random() < 0.1:
        return Fraction(rng.random() < 0.4)
    places = rng.randint(1, most_places)
    return Fraction(rng.randrange(10 ** rng.randint(1, places)), 10**places)
