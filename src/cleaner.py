"""The Python side of cleaner.stet."""
import re
import unicodedata

# These stand inside a word, as in Ng'ang'a, and people often leave them out.
APOSTROPHES = str.maketrans("", "", "'`´‘’ʻʼ′")

OTHER_DIRECTIONS = re.compile(r"LEFT|\bUP|DOWN|NORTH|SOUTH")
DIRECTIONS = re.compile(r"LEFT|RIGHT|\bUP(?!PER)|DOWN|NORTH|SOUTH|CLOCKWISE")

# These say how an arrow is drawn, as in LEFTWARDS RIGHT-SHADED ARROW, and not where it points.
STYLE = re.compile(r"(LEFT|RIGHT)-\w+|BARB \w+")

ARROWS_BETWEEN_WORDS = re.compile(r"[<>][<> .]*")

DOT_BETWEEN_INITIALS = re.compile(r"(?<=\b[a-z])\.(?=[a-z]\b)")

# A number is a word of its own, so that "no46" is "no 46" and "Umoja1" is "umoja 1".
WORD = re.compile(r"[0-9]+|[^0-9 ]+")


def points_right(char: str) -> bool:
    name = unicodedata.name(char, "")
    return char == ">" or ("RIGHT" in name and "ARROW" in name and not OTHER_DIRECTIONS.search(name))


def points_left(char: str) -> bool:
    name = unicodedata.name(char, "")
    is_arrow = "ARROW" in name or "HARPOON" in name
    return char == "<" or (is_arrow and set(DIRECTIONS.findall(STYLE.sub("", name))) == {"LEFT"})


def plain(char: str) -> str:
    category = unicodedata.category(char)
    if category == "Nd":
        return str(unicodedata.decimal(char))
    if category.startswith("L") or char == ".":
        return char
    if category.startswith("M") or category == "Cf":  # accents and invisible characters
        return ""
    return ">" if points_right(char) else "<" if points_left(char) else " "


def arrows_as_tokens(arrows: re.Match) -> str:
    # The "<" in "<->" is half of an arrow that points both ways.
    return arrows[0].replace("<", " " if ">" in arrows[0] else " < ").replace(">", " > ")


def tokens(text: str) -> list[str]:
    # Decomposing turns ´ into a space and an accent, and ＇ into ', so apostrophes are removed both
    # before and after it. Folding comes after it because it can yield capitals, as it does for 𝐊.
    decomposed = unicodedata.normalize("NFKD", text.translate(APOSTROPHES))
    folded = decomposed.casefold().translate(APOSTROPHES)
    letters = ARROWS_BETWEEN_WORDS.sub(arrows_as_tokens, "".join(map(plain, folded)))
    return WORD.findall(DOT_BETWEEN_INITIALS.sub("", letters).replace(".", " "))


def tokens_of_each(texts: list[str]) -> dict[str, list[str]]:
    return {text: tokens(text) for text in dict.fromkeys(texts)}
