#!/usr/bin/env python3
"""Plays the built program as a careful player would, knowing only what's on the screen.

The rules here are written from the host's speech, and share nothing with the program's solver. It
starts from the opening notes, and after that it listens only to what the guests say. Once the
ending has shown what happened, it plays that supper again carelessly, and checks each answer, each
page of notes, each `why` and the verdict against the truth. It does that with the usual four
questions, and for every fifth supper with another allowance too.
"""
import itertools
import os
import random
import re
import subprocess
import sys

PEOPLE = ["you", "Ashby", "Crewe", "Fenn", "Lovell", "Orme"]
TITLES = ["", "Mrs ", "Captain ", "Dr ", "Miss ", "Mr "]
SPOONS = ["red", "yellow", "green", "blue", "violet"]
NUMBERS = "none one two three four five six seven eight nine".split()
QUESTIONS = [(guest, topic) for guest in PEOPLE[1:] for topic in ["hands"] + SPOONS]
NAME = "(?:\\w+ )?(" + "|".join(PEOPLE) + ")"


class Supper:
    def __init__(self, number, options=()):
        self.process = subprocess.Popen(
            [os.environ["PROGRAM"], "--supper", str(number), *options],
            stdin=subprocess.PIPE, stdout=subprocess.PIPE, encoding="utf-8")
        self.allowed = NUMBERS.index(re.search(r"You may ask (\w+) questions", self.read())[1])

    def read(self):
        """Reads up to the next prompt, or the end."""
        text = ""
        for line in self.process.stdout:
            text += line
            if line.startswith("["):
                break
        return text

    def say(self, line):
        print(line, file=self.process.stdin, flush=True)
        return self.read()


def held(gloved, teacup, person):
    return "gloves" if person == gloved else teacup[1] if person == teacup[0] else "nothing"


def answer(night, question):
    _, gloved, teacup, routes = night
    person, topic = question
    if topic == "hands":
        return held(gloved, teacup, person)
    route = (None, *routes[SPOONS.index(topic)], None)
    if person not in route:
        return "never"
    return route[route.index(person) - 1], route[route.index(person) + 1]


def understand(reply, topic):
    words = re.search(r'"(.*)"', " ".join(reply.split()))[1]
    if topic == "hands":
        tea = re.search(r"just before I took the (\w+) spoon", words)
        return tea[1] if tea else "gloves" if "had the gloves on" in words else "nothing"
    assert topic in words, words
    if "never came" in words:
        return "never"
    giver, taker = re.search("from " + NAME, words), re.search("passed it to " + NAME, words)
    return giver and giver[1], taker and taker[1]


def read_spoons(screen):
    """The rows of a page of notes, and the routes that each of them allows."""
    rows = re.findall(r"^  (\w+) +(\d) +(\d) +\d +([\w?> ]+?)(?:  \((.*)\))?$", screen, re.M)
    assert [row[0] for row in rows] == SPOONS, screen

    candidates = []
    for _, hands, _, route, unplaced in rows:
        places = [unplaced.split("/") if name == "?" else [name] for name in route.split(" > ")]
        candidates.append([r for r in itertools.product(*places) if len(set(r)) == int(hands)])
    return rows, candidates


def explanations(screen):
    """Every night that the opening notes allow."""
    rows, candidates = read_spoons(screen)
    my_tea = re.search(r"Teacup: you, just before (\w+)", screen)
    mine = my_tea[1] if my_tea else "gloves" if "Gloves: you" in screen else "nothing"

    nights = []
    for dead, gloved, *teacup in itertools.product(PEOPLE, PEOPLE, PEOPLE, SPOONS):
        if teacup[0] == gloved or held(gloved, teacup, "you") != mine:
            continue
        choices = []
        for (spoon, _, drops, _, _), routes in zip(rows, candidates):
            warm = {p for p in PEOPLE if p != gloved and (p != dead or [p, spoon] == teacup)}
            choices.append([r for r in routes if len(warm.intersection(r)) == int(drops)
                            and (teacup[1] != spoon or teacup[0] in r)])
        nights += [(dead, gloved, teacup, routes) for routes in itertools.product(*choices)]
    return nights


def suspects(nights):
    return {night[0] for night in nights}


def sure_question(nights, left):
    """A question that leads to proof within `left` questions whatever is answered, or None."""
    for question in QUESTIONS if left > 0 else []:
        groups = {}
        for night in nights:
            groups.setdefault(answer(night, question), []).append(night)
        if len(groups) > 1 and all(
                len(suspects(group)) == 1 or sure_question(group, left - 1)
                for group in groups.values()):
            return question
    return None


def narrowed(nights, night, questions):
    """The nights that answer these questions as `night` does."""
    return [n for n in nights if all(answer(n, q) == answer(night, q) for q in questions)]


def solve(number):
    """Proves who is dead. Returns the nights that the opening allowed, and the ending."""
    supper = Supper(number)
    nights = opening = explanations(supper.say(""))
    assert len(suspects(nights)) >= 5, number

    left = 3
    while len(suspects(nights)) > 1:
        question = sure_question(nights, left)
        assert question, f"supper {number} can't be proved in three questions"
        heard = understand(supper.say("ask %s %s" % question), question[1])
        nights = [night for night in nights if answer(night, question) == heard]
        left -= 1

    [dead] = suspects(nights)
    ending = supper.say("name " + dead)
    assert "PROVED." in ending and "perfectly whole" in ending, f"supper {number}: {ending}"
    assert ending.endswith("\n\nYou needed no help from Madame Lecoq.\n"), ending
    assert supper.process.wait() == 0
    return opening, ending


def find_teacup(number):
    """Asks everyone, so that what the ending says of the teacup can be checked."""
    for people in PEOPLE[:4], PEOPLE[4:]:
        supper = Supper(number)
        supper.say("")
        said = [(p, understand(supper.say(f"ask {p} hands"), "hands")) for p in people]
        supper.say("quit")
        supper.process.wait()
        for person, thing in said:
            if thing in SPOONS:
                return [person, thing]


def what_happened(number, ending):
    rows = re.findall(r"^  \w+ +\d +\d +\d +(.*)$", ending, re.M)
    routes = tuple(tuple(re.findall(r"\w+", row)) for row in rows)
    [gloved] = set(re.findall(r"\((\w+)\)", " ".join(rows)))
    return re.search("It was " + NAME, ending)[1], gloved, find_teacup(number), routes


def check_notes(screen, night, asked):
    """The notes have to show the player's own part and these answers, and nothing else."""
    dead, gloved, teacup, routes = night
    asked = [("you", topic) for topic in ["hands"] + SPOONS] + asked
    spoke = [person for person, topic in asked if topic == "hands"]
    expected = ["Spoon Hands Drops Cold Route"]
    for spoon, route in zip(SPOONS, routes):
        ways = [way for way in itertools.permutations(PEOPLE, len(route))
                if (way[0], way[-1]) == (route[0], route[-1])
                and (teacup[0] not in spoke or teacup[1] != spoon or teacup[0] in way)
                and all(answer((dead, gloved, teacup, [way] * 5), q) == answer(night, q)
                        for q in asked if q[1] == spoon)]
        places = [set(place) for place in zip(*ways)]
        names = " > ".join(name if len(place) == 1 else "?" for name, place in zip(route, places))
        open_places = [place for place in places if len(place) > 1]
        unplaced = "/".join(p for p in PEOPLE if any(p in place for place in open_places))
        cold = sum(p == gloved or (p == dead and [p, spoon] != teacup) for p in route)
        row = f"{spoon} {len(route)} {len(route) - cold} {cold} {names}"
        expected.append(f"{row} ({unplaced})" if unplaced else row)

    expected.append("Gloves: " + (gloved if gloved in spoke else "?"))
    tea = f"{teacup[0]}, just before {teacup[1]}"
    expected.append("Teacup: " + (tea if teacup[0] in spoke else "?"))
    neither = [person for person in spoke if person not in (gloved, teacup[0])]
    expected += ["Neither: " + ", ".join(neither)] if neither else []
    shown = re.search(r"^  Spoon .*?(?=\n\n)", screen, re.M | re.S)[0]
    assert [" ".join(line.split()) for line in shown.splitlines()] == expected, (screen, expected)


def reason(screen, nights, dead, gloved, unheard):
    """The end of one line of `why`, from a page of notes and the nights that are still possible."""
    tea = re.search(r"Teacup: (\w+), just before (\w+)", screen)
    needy = []
    for (spoon, _, drops, _, _), routes in zip(*read_spoons(screen)):
        if tea and tea[2] == spoon:
            routes = [route for route in routes if tea[1] in route]
        warm = {len(set(route) - {gloved}) for route in routes}
        cold = {len(set(route) - {gloved, dead}) for route in routes}
        if tea and tea.groups() == (dead, spoon):
            cold = set()
        elif tea or dead == gloved or dead not in unheard:
            warm = set()

        if int(drops) > max(warm | cold):
            return f"{spoon} lost too many drops."
        if int(drops) < min(warm | cold):
            return f"{spoon} lost too few drops."
        # Otherwise the teacup could be blamed for drops that can't come out right.
        assert int(drops) in warm | cold, screen
        needy += [] if int(drops) in cold else [spoon]

    if len(needy) > 1:
        return f"needs the teacup before both {needy[0]} and {needy[1]}."
    if not any(night[:2] == (dead, gloved) for night in nights):
        return "nobody could have had the teacup."
    return f"fits, with the teacup before {needy[0]}." if needy else "fits."


def why(screen, nights, dead):
    heard = " ".join(re.findall(r"^  (?:Gloves|Teacup|Neither): (.*)", screen, re.M))
    unheard = [person for person in PEOPLE if person not in heard]
    wearers = re.findall(r"Gloves: (\w+)", screen) or unheard
    reasons = {gloved: reason(screen, nights, dead, gloved, unheard) for gloved in wearers}
    assert {g for g in wearers if "fits" in reasons[g]} == {n[1] for n in nights if n[0] == dead}

    name = TITLES[PEOPLE.index(dead)] + dead
    lines = "".join(f"  Gloves on {gloved}: {words}\n" for gloved, words in reasons.items())
    clears = "doesn't clear" if dead in suspects(nights) else "clears"
    return f"\nSuppose {name} were dead.\n{lines}The evidence {clears} {name}.\n"


def check_why(supper, screen, night, opening, asked):
    stages = [narrowed(opening, night, asked[:count]) for count in range(len(asked) + 1)]
    for person in PEOPLE:
        shown, expected = supper.say("why " + person), why(screen, stages[-1], person)
        assert shown.startswith(expected + "\n["), (screen, shown, expected)

    left, rows = PEOPLE, []
    for count, nights in enumerate(stages):
        label = f"Cleared by answer {count}" if count else "Cleared from the start"
        rows.append((label, [person for person in left if person not in suspects(nights)]))
        left = [person for person in PEOPLE if person in suspects(nights)]
    rows.append(("Not cleared", left))
    expected = "".join(f"  {label}: {', '.join(people)}\n" for label, people in rows if people)
    shown = supper.say("why")
    assert night[0] in left and shown.startswith(f"\n{expected}\n["), (shown, expected)


def check_mystery(night, opening):
    dead, _, _, routes = night
    assert night in opening
    assert [len(route) for route in routes] == [3, 3, 4, 4, 4]
    assert all(sum(person in route for route in routes) >= 2 for person in PEOPLE)
    assert all(len(suspects(narrowed(opening, night, [q]))) > 1 for q in QUESTIONS)
    assert suspects(narrowed(opening, night, QUESTIONS)) == {dead}
    # This is why an allowance of one or two is refused.
    assert not sure_question(opening, 2)


def blunder(number, night, opening, allowance=None):
    """Asks at random, and then names the dead or anyone at all. Returns the verdict."""
    options = ["--questions", str(allowance)] if allowance else []
    rng, supper, dead = random.Random(number), Supper(number, options), night[0]
    assert supper.allowed == (allowance or 4)
    reply = supper.say("")
    check_notes(reply, night, [])
    check_why(supper, reply, night, opening, [])
    asked = rng.sample(QUESTIONS, supper.allowed)
    for count, question in enumerate(asked, 1):
        assert f"\n[{supper.allowed - count + 1} question" in reply, reply
        reply = supper.say("ask %s %s" % question)
        assert understand(reply, question[1]) == answer(night, question), reply
        check_notes(reply, night, asked[:count])
        check_why(supper, reply, night, opening, asked[:count])
    one_more = next(question for question in QUESTIONS if question not in asked)
    assert "No more questions" in supper.say("ask %s %s" % one_more)
    for command in "notes", "look":
        check_notes(supper.say(command), night, asked)

    named = rng.choice([dead, rng.choice(PEOPLE)])
    shown = supper.say("name " + named)
    ending = " ".join(shown.split())
    assert supper.process.wait() == 0
    nights = narrowed(opening, night, asked)
    left = suspects(nights)
    verdict = "WRONG" if named != dead else "PROVED" if left == {dead} else "A LUCKY GUESS"
    assert re.findall(f"(WRONG|PROVED|A LUCKY GUESS)\\. It was {NAME}", ending) == [(verdict, dead)]
    assert ("already cleared" in ending) == (named not in left), ending
    if verdict == "A LUCKY GUESS":
        others = re.search(r"it could have been (.*?)\.", ending)[1]
        assert set(re.findall("|".join(PEOPLE), others)) == left - {dead}, ending
    _, afterword = shown.split("\n  Teacup: %s, just before %s\n" % tuple(night[2]))
    if verdict == "PROVED":
        assert afterword == "", shown
    else:
        supposed = named if verdict == "WRONG" else min(left - {dead}, key=PEOPLE.index)
        assert afterword.startswith(why(reply, nights, supposed) + "\nYou could have proved"), shown
        advice = re.search(r"could have proved it by asking (.*?)\.", ending)[1]
        listed = re.findall(NAME + r" about (?:the )?(\w+)", advice)
        assert len(listed) <= 3 and suspects(narrowed(opening, night, listed)) == {dead}, ending
    return verdict


deaths, verdicts = set(), set()
for number in range(int(sys.argv[1]) if len(sys.argv) > 1 else 60):
    try:
        opening, ending = solve(number)
        night = what_happened(number, ending)
        check_mystery(night, opening)
        deaths.add(night[0])
        verdicts.add(blunder(number, night, opening))
        if number % 5 == 0:
            blunder(number, night, opening, allowance=[3, 5, 6, 7, 8, 9][number % 6])
    except Exception:
        print(f"in supper {number}:", file=sys.stderr)
        raise
assert deaths == set(PEOPLE) and len(verdicts) == 3, (deaths, verdicts)
