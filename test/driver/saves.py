"""A game to open the page at: seed 64, in which Bramble bells the cat on the first night."""
CLAIMS = [{"say": {"declare": speed}} for speed in [6, 3, 4, 4, 5]]
MEETING = CLAIMS + [{"say": "pass"}] * 5 + [{"say": {"vote": "bramble"}}] * 5

# These go as far as the player's claim on night 2.
MOVES = MEETING + ["roll"] * 4 + ["rest", {"say": {"declare": 4}}]
BEFORE_ANY_GAME = {"moves": []}


def game(moves_made, seed=64):
    return {"seed": seed, "moves": MOVES[:moves_made]}
