"""The service's limits, and the large books and splits that several scripts start from."""

MOST_PARTS = 100
LARGEST_AMOUNT = 1_000_000_000
LARGEST_WEIGHT = 10**11


def months_of(years):
    return [f"{year}-{month:02}" for year in years for month in range(1, 13)]


EVERY_MONTH = months_of(range(2000, 2100))
THREE_YEARS = months_of((2026, 2027, 2028))


def widest_split(group, category, stem="Parte", name_length=0):
    """Proposes a split into the most parts allowed, with their names padded to `name_length`."""
    return group.split(category, [f"{stem} {n}".ljust(name_length, "ç") for n in range(MOST_PARTS)])


def split_longest_budget(group):
    """Returns a hotel that has the largest amount in every month of one category, and the widest
    split of that category, which it has yet to answer."""
    hotel, category = group.open_hotel("Porto"), group.add_category("Tudo")
    hotel.set_budget(EVERY_MONTH, category, LARGEST_AMOUNT)
    return hotel, widest_split(group, category)
