"""Makes up lists of tents, and writes them to files."""
import csv
import random

MARKET_HEADER = "name,price,weight,space,waterproofing"
SHOP_HEADER = ["name", "price", "weight", "space", "waterproofing", "shop"]
BRANDS = ["Alpine", "Ridgeline", "Nordic", "Trailhead", "Summit", "Basecamp", "Kestrel", "Fjell"]
SHOPS = ["Tent Barn", "Big Outdoors", "Camp Co", "Gram Counters", "Hike Hub", "Peak"]
RATINGS = [1000, 1500, 2000, 3000, 5000, 10000]


def market(count):
    """Lighter, roomier and drier tents cost more, and each shop adds its own markup."""
    rng = random.Random(1)
    for number in range(count):
        grams = rng.randrange(800, 6000, 50)
        space = rng.randrange(150, 1200, 25)
        water = rng.randrange(1000, 5000, 1000)
        fair_cents = 20_000_000 // grams + 10 * space + water
        cents = int(fair_cents * rng.uniform(1, 12))
        yield f"Tent {number},{cents / 100:.2f},{grams},{space / 100:.2f},{water}"


def shop_listings(count):
    """Lighter, roomier and drier tents tend to cost more, and some are sold by several shops."""
    rng = random.Random(1)
    copies_left = 0
    for number in range(count):
        if copies_left == 0:
            copies_left = rng.choice([1, 1, 1, 2, 3])
            name = f"{rng.choice(BRANDS)} {number}"
            if rng.random() < 0.01:
                name += rng.choice([", 2 doors", ' "XL"'])
            weight, space = rng.randrange(60, 800) / 100, rng.randrange(150, 1200) / 100
            rating = rng.choice(RATINGS)
            price = (30 + 300 / weight + 30 * space + rating / 60) * rng.lognormvariate(0, 0.15)

        copies_left -= 1
        amounts = [f"{amount:.2f}" for amount in (price * rng.uniform(1, 1.1), weight, space)]
        cells = [name, *amounts, str(rating), rng.choice(SHOPS)]
        if rng.random() < 0.001:
            cells[rng.randrange(len(cells))] = ""
        yield cells


def write_lines(lines):
    """Returns the file's name. A lone surrogate becomes a byte that isn't UTF-8."""
    with open("list.csv", "w", encoding="utf-8", errors="surrogateescape") as file:
        file.write("\n".join([*lines, ""]))
    return file.name


def write_table(rows, **dialect):
    """Returns the file's name. Each row is a list of cells."""
    with open("list.csv", "w", encoding="utf-8", newline="") as file:
        csv.writer(file, **dialect).writerows(rows)
    return file.name
