#!/usr/bin/env python3
"""Plays the built program as a careful player would, knowing only what's on the screen.

The rules here are written from the host's speech, and share nothing with the program's solver. It
starts from the opening notes, and after that it listens only to what the guests say. Once the
ending has shown what happened, it plays that supper again carelessly, and checks each answer, each
page of notes, each `why` and the verdict against the truth. It does that with the usual four
questions, and for every fifth supper with one of the other allowances too, each in turn.

A night is a tuple: the dead, the wearer of the gloves, the teacup as [holder, spoon], and the routes.
"""
import itertools
import os
import random
import re
import subprocess
import sys

PEOPLE = ["you", "Ashby", "Crewe", "Fenn", "Lovell", "Orme"]
TITLES = ["", "Mrs ", "Captain ", "Dr ", "Miss ", "Mr "]
SPOONS = ["red", "yellow", "green", "blue", "violet"]
NUMBERS = "none one two three four five six seven eight nine".split()
QUESTIONS = [(guest, topic) for guest in PEOPLE[1:] for topic in ["hands"] + SPOONS]
USUAL_ALLOWANCE = 4
OTHER_ALLOWANCES = [3, 9, 8, 7, 6, 5]
NAME = "(?:\\w+ )?(" + "|".join(PEOPLE) + ")"


class Supper:
    def __init__(self, number, allowance=None):
        options = ["--questions", str(allowance)] if allowance else []
        self.process = subprocess.Popen(
            [os.environ["PROGRAM"], "--supper", str(number), *options],
            stdin=subprocess.PIPE, stdout=subprocess.PIPE, encoding="utf-8")
        self.allowed = NUMBERS.index(re.search(r"You may ask (\w+) questions", self.read())[1])
        assert self.allowed == (allowance or USUAL_ALLOWANCE)

    def read(self):
        """Reads up to the next prompt, or the end."""
        text = ""
        for line in self.process.stdout:
            text += line
            if line.startswith("["):
                break
        return text

    def say(self, line):
        print(line, file=self.process.stdin, flush=True)
        return self.read()


def held(gloved, teacup, person):
    return "gloves" if person == gloved else teacup[1] if person == teacup[0] else "nothing"


def answer(night, question):
    _, gloved, teacup, routes = night
    person, topic = question
    if topic == "hands":
        return held(gloved, teacup, person)
    route = (None, *routes[SPOONS.index(topic)], None)
    if person not in route:
        return "never"
    return route[route.index(person) - 1], route[route.index(person) + 1]


def unwrapped(text):
    return " ".join(text.split())


def understand(reply, topic):
    words = re.search(r'"(.*)"', unwrapped(reply))[1]
    if topic == "hands":
        tea = re.search(r"just before I took the (\w+) spoon", words)
        return tea[1] if tea else "gloves" if "had the gloves on" in words else "nothing"
    assert topic in words, words
    if "never came" in words:
        return "never"
    giver, taker = re.search("from " + NAME, words), re.search("passed it to " + NAME, words)
    return giver and giver[1], taker and taker[1]


def read_spoons(screen):
    """The rows of a page of notes, and the routes that each of them allows."""
    rows = re.findall(r"^  (\w+) +(\d) +(\d) +\d +([\w?> ]+?)(?:  \((.*)\))?$", screen, re.M)
    assert [row[0] for row in rows] == SPOONS, screen

    candidates = []
    for _, hands, _, route, unplaced in rows:
        places = [unplaced.split("/") if name == "?" else [name] for name in route.split(" > ")]
        candidates.append([r for r in itertools.product(*places) if len(set(r)) == int(hands)])
    return rows, candidates


def explanations(screen):
    """Every night that the opening notes allow."""
    rows, candidates = read_spoons(screen)
    my_tea = re.search(r"Teacup: you, just before (\w+)", screen)
    mine = my_tea[1] if my_tea else "gloves" if "Gloves: you" in screen else "nothing"

    nights = []
    for dead, gloved, *teacup in itertools.product(PEOPLE, PEOPLE, PEOPLE, SPOONS):
        if teacup[0] == gloved or held(gloved, teacup, "you") != mine:
            continue
        choices = []
        for (spoon, _, drops, _, _), routes in zip(rows, candidates):
            warm = {p for p in PEOPLE if p != gloved and (p != dead or [p, spoon] == teacup)}
            choices.append([r for r in routes if len(warm.intersection(r)) == int(drops)
                            and (teacup[1] != spoon or teacup[0] in r)])
        nights += [(dead, gloved, teacup, routes) for routes in itertools.product(*choices)]
    return nights


def suspects(nights):
    return {night[0] for night in nights}


def sure_question(nights, left):
    """A question that leads to proof within `left` questions whatever is answered, or None."""
    for question in QUESTIONS if left > 0 else []:
        groups = {}
        for night in nights:
            groups.setdefault(answer(night, question), []).append(night)
        if len(groups) > 1 and all(
                len(suspects(group)) == 1 or sure_question(group, left - 1)
                for group in groups.values()):
            return question
    return None


def narrowed(nights, night, questions):
    """The nights that answer these questions as `night` does."""
    return [n for n in nights if all(answer(n, q) == answer(night, q) for q in questions)]


def solve(number):
    """Proves who is dead. Returns the nights that the opening allowed, and the ending."""
    supper = Supper(number)
    nights = opening = explanations(supper.say(""))
    assert len(suspects(nights)) >= 5, number

    left = 3
    while len(suspects(nights)) > 1:
        question = sure_question(nights, left)
        assert question, f"supper {number} can't be proved in three questions"
        heard = understand(supper.say("ask %s %s" % question), question[1])
        nights = [night for night in nights if answer(night, question) == heard]
        left -= 1

    [dead] = suspects(nights)
    ending = supper.say("name " + dead)
    assert "PROVED." in ending and "perfectly whole" in ending, f"supper {number}: {ending}"
    assert ending.endswith("\n\nYou needed no help from Madame Lecoq.\n"), ending
    assert supper.process.wait() == 0
    return opening, ending


def find_teacup(number):
    """Asks everyone, so that what the ending says of the teacup can be checked."""
    guests = PEOPLE[1:]
    supper = Supper(number, allowance=len(guests))  # Asking yourself is free.
    supper.say("")
    said = {person: understand(supper.say(f"ask {person} hands"), "hands") for person in PEOPLE}
    supper.say("quit")
    assert supper.process.wait() == 0
    [teacup] = [[person, thing] for person, thing in said.items() if thing in SPOONS]
    return teacup


def what_happened(number, ending):
    rows = re.findall(r"^  \w+ +\d +\d +\d +(.*)$", ending, re.M)
    routes = tuple(tuple(re.findall(r"\w+", row)) for row in rows)
    [gloved] = set(re.findall(r"\((\w+)\)", " ".join(rows)))
    return re.search("It was " + NAME, ending)[1], gloved, find_teacup(number), routes


def check_notes(screen, night, asked):
    """The notes have to show the player's own part and these answers, and nothing else."""
    dead, gloved, teacup, routes = night
    asked = [("you", topic) for topic in ["hands"] + SPOONS] + asked
    spoke = [person for person, topic in asked if topic == "hands"]
    expected = ["Spoon Hands Drops Cold Route"]
    for spoon, route in zip(SPOONS, routes):
        ways = [way for way in itertools.permutations(PEOPLE, len(route))
                if (way[0], way[-1]) == (route[0], route[-1])
                and (teacup[0] not in spoke or teacup[1] != spoon or teacup[0] in way)
                and all(answer((dead, gloved, teacup, [way] * 5), q) == answer(night, q)
                        for q in asked if q[1] == spoon)]
        places = [set(place) for place in zip(*ways)]
        names = " > ".join(name if len(place) == 1 else "?" for name, place in zip(route, places))
        open_places = [place for place in places if len(place) > 1]
        unplaced = "/".join(p for p in PEOPLE if any(p in place for place in open_places))
        cold = sum(p == gloved or (p == dead and [p, spoon] != teacup) for p in route)
        row = f"{spoon} {len(route)} {len(route) - cold} {cold} {names}"
        expected.append(f"{row} ({unplaced})" if unplaced else row)

    expected.append("Gloves: " + (gloved if gloved in spoke else "?"))
    tea = f"{teacup[0]}, just before {teacup[1]}"
    expected.append("Teacup: " + (tea if teacup[0] in spoke else "?"))
    neither = [person for person in spoke if person not in (gloved, teacup[0])]
    expected += ["Neither: " + ", ".join(neither)] if neither else []
    shown = re.search(r"^  Spoon .*?(?=\n\n)", screen, re.M | re.S)[0]
    assert [" ".join(line.split()) for line in shown.splitlines()] == expected, (screen, expected)


def reason(screen, nights, dead, gloved, unheard):
    """The end of one line of `why`, from a page of notes and the nights that are still possible."""
    tea = re.search(r"Teacup: (\w+), just before (\w+)", screen)
    needy = []
    for (spoon, _, drops, _, _), routes in zip(*read_spoons(screen)):
        if tea and tea[2] == spoon:
            routes = [route for route in routes if tea[1] in route]
        warm = {len(set(route) - {gloved}) for route in routes}
        cold = {len(set(route) - {gloved, dead}) for route in routes}
        if tea and tea.groups() == (dead, spoon):
            cold = set()
        elif tea or dead == gloved or dead not in unheard:
            warm = set()

        if int(drops) > max(warm | cold):
            return f"{spoon} lost too many drops."
        if int(drops) < min(warm | cold):
            return f"{spoon} lost too few drops."
        # Otherwise the teacup could be blamed for drops that can't come out right.
        assert int(drops) in warm | cold, screen
        needy += [] if int(drops) in cold else [spoon]

    if len(needy) > 1:
        return f"needs the teacup before both {needy[0]} and {needy[1]}."
    if not any(night[:2] == (dead, gloved) for night in nights):
        return "nobody could have had the teacup."
    return f"fits, with the teacup before {needy[0]}." if needy else "fits."


def why(screen, nights, dead):
    heard = " ".join(re.findall(r"^  (?:Gloves|Teacup|Neither): (.*)", screen, re.M))
    unheard = [person for person in PEOPLE if person not in heard]
    wearers = re.findall(r"Gloves: (\w+)", screen) or unheard
    reasons = {gloved: reason(screen, nights, dead, gloved, unheard) for gloved in wearers}
    assert {g for g in wearers if "fits" in reasons[g]} == {n[1] for n in nights if n[0] == dead}

    name = TITLES[PEOPLE.index(dead)] + dead
    lines = "".join(f"  Gloves on {gloved}: {words}\n" for gloved, words in reasons.items())
    clears = "doesn't clear" if dead in suspects(nights) else "clears"
    return f"\nSuppose {name} were dead.\n{lines}The evidence {clears} {name}.\n"


def check_why(supper, screen, night, opening, asked):
    stages = [narrowed(opening, night, asked[:count]) for count in range(len(asked) + 1)]
    for person in PEOPLE:
        shown, expected = supper.say("why " + person), why(screen, stages[-1], person)
        assert shown.startswith(expected + "\n["), (screen, shown, expected)

    left, rows = PEOPLE, []
    for count, nights in enumerate(stages):
        label = f"Cleared by answer {count}" if count else "Cleared from the start"
        rows.append((label, [person for person in left if person not in suspects(nights)]))
        left = [person for person in PEOPLE if person in suspects(nights)]
    rows.append(("Not cleared", left))
    expected = "".join(f"  {label}: {', '.join(people)}\n" for label, people in rows if people)
    shown = supper.say("why")
    assert night[0] in left and shown.startswith(f"\n{expected}\n["), (shown, expected)


def check_mystery(night, opening):
    dead, _, _, routes = night
    assert night in opening
    assert [len(route) for route in routes] == [3, 3, 4, 4, 4]
    assert all(sum(person in route for route in routes) >= 2 for person in PEOPLE)
    assert all(len(suspects(narrowed(opening, night, [q]))) > 1 for q in QUESTIONS)
    assert suspects(narrowed(opening, night, QUESTIONS)) == {dead}
    # This is why an allowance of one or two is refused.
    assert not sure_question(opening, 2)


def ask_and_check(supper, questions, night, opening):
    """Puts out the lamps, asks the questions and checks each reply. Returns the last reply."""
    reply = supper.say("")
    check_notes(reply, night, [])
    check_why(supper, reply, night, opening, [])
    for count, question in enumerate(questions, 1):
        assert f"\n[{supper.allowed - count + 1} question" in reply, reply
        reply = supper.say("ask %s %s" % question)
        assert understand(reply, question[1]) == answer(night, question), reply
        check_notes(reply, night, questions[:count])
        check_why(supper, reply, night, opening, questions[:count])
    return reply


def check_out_of_time(supper, night, asked):
    """One question too many is refused, and adds nothing to the notes."""
    one_more = next(question for question in QUESTIONS if question not in asked)
    assert "No more questions" in supper.say("ask %s %s" % one_more)
    for command in "notes", "look":
        check_notes(supper.say(command), night, asked)


def deserved_verdict(named, dead, left):
    """The verdict on this name, when the people in `left` are still suspects."""
    return "WRONG" if named != dead else "PROVED" if left == {dead} else "A LUCKY GUESS"


def check_judgment(ending, verdict, named, dead, left):
    """The sentences that give the verdict, and say who else it could have been."""
    words = unwrapped(ending)
    assert re.findall(f"(WRONG|PROVED|A LUCKY GUESS)\\. It was {NAME}", words) == [(verdict, dead)]
    assert ("already cleared" in words) == (named not in left), words
    if verdict == "A LUCKY GUESS":
        others = re.search(r"it could have been (.*?)\.", words)[1]
        assert set(re.findall("|".join(PEOPLE), others)) == left - {dead}, words


def afterword(ending, night):
    """What follows the table of what happened, whose last line has to give the real teacup."""
    _, _, teacup, _ = night
    _, rest = ending.split("\n  Teacup: %s, just before %s\n" % tuple(teacup))
    return rest


def check_advice(ending, night, opening):
    """The questions that the ending lists have to prove it, if they're asked from the start."""
    advice = re.search(r"could have proved it by asking (.*?)\.", unwrapped(ending))[1]
    listed = re.findall(NAME + r" about (?:the )?(\w+)", advice)
    assert len(listed) <= 3 and suspects(narrowed(opening, night, listed)) == {night[0]}, ending


def check_ending(ending, notes, named, night, opening, asked):
    """Checks the ending, given the last page of notes before it. Returns the verdict."""
    dead, nights = night[0], narrowed(opening, night, asked)
    left = suspects(nights)
    verdict = deserved_verdict(named, dead, left)
    check_judgment(ending, verdict, named, dead, left)
    if verdict == "PROVED":
        # `check_why` had help from the host, so there's no praise for needing none.
        assert afterword(ending, night) == "", ending
    else:
        supposed = named if verdict == "WRONG" else min(left - {dead}, key=PEOPLE.index)
        expected = why(notes, nights, supposed) + "\nYou could have proved"
        assert afterword(ending, night).startswith(expected), ending
        check_advice(ending, night, opening)
    return verdict


def blunder(number, night, opening, allowance=None):
    """Asks at random, and then names the dead or anyone at all. Returns the verdict."""
    rng, supper = random.Random(number), Supper(number, allowance)
    asked = rng.sample(QUESTIONS, supper.allowed)
    named = rng.choice([night[0], rng.choice(PEOPLE)])

    notes = ask_and_check(supper, asked, night, opening)
    check_out_of_time(supper, night, asked)
    ending = supper.say("name " + named)
    assert supper.process.wait() == 0
    return check_ending(ending, notes, named, night, opening, asked)


def main(suppers):
    deaths, verdicts = set(), set()
    other_allowances = itertools.cycle(OTHER_ALLOWANCES)
    for number in range(suppers):
        try:
            opening, ending = solve(number)
            night = what_happened(number, ending)
            check_mystery(night, opening)
            deaths.add(night[0])
            verdicts.add(blunder(number, night, opening))
            if number % 5 == 0:
                blunder(number, night, opening, next(other_allowances))
        except Exception:
            print(f"in supper {number}:", file=sys.stderr)
            raise
    assert deaths == set(PEOPLE) and len(verdicts) == 3, (deaths, verdicts)


main(int(sys.argv[1]) if len(sys.argv) > 1 else 60)
