"""Writes a made-up term's work: python3 make_term.py FOLDER EXERCISES STUDENTS

Each exercise has a few approaches. An answer follows one of them, with some statements changed,
added or dropped, and with its student's own names, layout and comments.
"""
import os
import random
import sys

WORDS = """count total sum index value item list result answer left right low high mid key node
next prev first last size length word line row col grid score best temp flag found data number
digit limit step start end queue stack seen path cost name text pair acc cur max min""".split()
PROSE = """the a we this then if is to of and check add each loop over find return keep until empty
now so it not sure why works todo fix case when update start with""".split() + WORDS
LIBRARY = ["print", "len", "push", "abs", "read"]
OPERATORS = ["+", "-", "*", "/", "%"]
COMPARISONS = ["<", "<=", "==", "!=", ">"]
SPACED = set(OPERATORS + COMPARISONS + ["=", "+="])
VARIABLES = 7  # in each function

# A statement is its tokens and its block, if it has one. A number as a token stands for a name.


def expression(rng, names, depth=0):
    roll = rng.random() + 0.2 * depth
    if roll < 0.35:
        left, right = (expression(rng, names, depth + 1) for _ in range(2))
        return left + [rng.choice(OPERATORS)] + right
    if roll < 0.45:
        return [rng.choice(LIBRARY), "("] + expression(rng, names, depth + 1) + [")"]
    if roll < 0.6:
        return [rng.choice(names), "[", rng.choice(names), "]"]
    if rng.random() < 0.3:
        return [str(rng.choice([0, 1, 1, 2, 10, rng.randrange(100)]))]
    return [rng.choice(names)]


def statement(rng, names, depth):
    roll, name, value = rng.random(), rng.choice(names), expression(rng, names)
    if depth < 3 and roll < 0.25:
        test = [name, rng.choice(COMPARISONS)] + value
        head = rng.choice([["if"] + test, ["while"] + test, ["for", name, "in"] + value])
        return head, [statement(rng, names, depth + 1) for _ in range(rng.randint(1, 4))]
    if roll < 0.35:
        return ["print", "(", f'"{rng.choice(WORDS)}:"', ",", name, ")", ";"], None
    return rng.choice([["let", name, "="], [name, "="], [name, "+="]]) + value + [";"], None


def names_of(function):
    return range(function * VARIABLES, (function + 1) * VARIABLES)


def approach(rng):
    functions = []
    for function in range(rng.randint(3, 6)):
        names = names_of(function)
        body = [statement(rng, names[1:], 1) for _ in range(rng.randint(6, 12))]
        body.append((["return", names[3], ";"], None))
        functions.append((["fn", names[0], "(", names[1], ",", names[2], ")"], body))
    return functions


def varied(rng, block, names, rate):
    changed = []
    for head, inner in block:
        roll = rng.random()
        if roll < 2 * rate / 3:
            changed.append(statement(rng, names, 2))
        if not rate / 3 < roll < rate:
            changed.append((head, inner and varied(rng, inner, names, rate)))
    return changed


class Student:
    def __init__(self, rng):
        self.indent = rng.choice(["  ", "    ", "    ", "\t"])
        self.pad = rng.choice([" ", " ", " ", ""])
        self.newline = rng.choice(["\n", "\n", "\n", "\r\n"])
        self.comment_mark = rng.choice(["#", "//"])
        self.comment_rate = rng.choice([0, 0, 0.03, 0.1])
        self.is_camel = rng.random() < 0.4

    def name(self, rng):
        first, second = rng.sample(WORDS, 2)
        joined = first + second.title() if self.is_camel else f"{first}_{second}"
        return rng.choice([first, first, first[0], joined])

    def lines(self, rng, block, names, depth):
        for head, inner in block:
            line = self.indent * depth
            for token in head:
                if isinstance(token, int):
                    line += names[token]
                elif token in SPACED:
                    line += self.pad + token + self.pad
                elif token == "in":
                    line += " in "
                elif token in (",", "fn", "let", "if", "while", "for", "return"):
                    line += token + " "
                else:
                    line += token
            if inner is not None:
                line += " {"
            if rng.random() < self.comment_rate:
                line += f"  {self.comment_mark} " + " ".join(rng.sample(PROSE, rng.randint(2, 7)))
            yield line
            if inner is not None:
                yield from self.lines(rng, inner, names, depth + 1)
                yield self.indent * depth + "}"

    def answer(self, rng, functions):
        rate = rng.choice([0, 0.03, 0.1, 0.2])
        names, lines = [], []
        for function, (head, body) in enumerate(functions):
            own = []
            while len(own) < VARIABLES:
                name = self.name(rng)
                if name not in own:
                    own.append(name)
            names += own
            body = varied(rng, body, names_of(function)[1:], rate)
            lines += [*self.lines(rng, [(head, body)], names, 0), ""]
        text = self.newline.join(lines)
        return text[: rng.randrange(len(text))] if rng.random() < 0.02 else text


def main(folder, exercise_count, student_count):
    rng = random.Random(1)
    students = [Student(rng) for _ in range(student_count)]
    for exercise in range(exercise_count):
        approaches = [approach(rng) for _ in range(5)]
        os.makedirs(f"{folder}/exercise_{exercise:02}")
        for number, student in enumerate(students):
            with open(f"{folder}/exercise_{exercise:02}/student_{number:04}.toy", "wb") as file:
                file.write(student.answer(rng, rng.choice(approaches)).encode())


main(sys.argv[1], int(sys.argv[2]), int(sys.argv[3]))
