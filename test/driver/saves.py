"""A game to open the page at: seed 64, in which Bramble bells the cat on the first night."""
CLAIMS = [{"say": {"declare": speed}} for speed in [6, 3, 4, 4, 5]]
MEETING = CLAIMS + [{"say": "pass"}] * 5 + [{"say": {"vote": "bramble"}}] * 5

# These go as far as the player's claim on night 2.
MOVES = MEETING + ["roll"] * 4 + ["rest", {"say": {"declare": 4}}]
BEFORE_ANY_GAME = {"moves": []}


def game(moves_made, seed=64):
    return {"seed": seed, "moves": MOVES[:moves_made]}


def fatal_dawn():
    """Another game, at the dawn when its last candle goes out."""
    moves = []
    for runner, dice in [("pip", 4), ("pip", 3), ("bramble", 3)]:
        moves += [{"say": {"declare": 4}}] * 5 + [{"say": "pass"}] * 5
        moves += [{"say": {"vote": runner}}] * 5 + ["roll"] * dice + ["rest"]
    return {"seed": 4, "moves": moves[:-1]}
