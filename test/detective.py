#!/usr/bin/env python3
"""Plays the built program as a careful player would, knowing only what's on the screen.

The rules here are written from the host's speech, and share nothing with the program's solver. It
starts from the opening notes, and after that it listens only to what the guests say.
"""
import itertools
import os
import re
import subprocess
import sys

PEOPLE = ["you", "Ashby", "Crewe", "Fenn", "Lovell", "Orme"]
SPOONS = ["red", "yellow", "green", "blue", "violet"]
QUESTIONS = [(guest, topic) for guest in PEOPLE[1:] for topic in ["hands"] + SPOONS]
NAME = "(?:\\w+ )?(" + "|".join(PEOPLE) + ")"


class Supper:
    def __init__(self, number):
        self.process = subprocess.Popen(
            [os.environ["PROGRAM"], "--supper", str(number)],
            stdin=subprocess.PIPE, stdout=subprocess.PIPE, encoding="utf-8")
        self.read()

    def read(self):
        """Reads up to the next prompt, or the end."""
        text = ""
        for line in self.process.stdout:
            text += line
            if line.startswith("["):
                break
        return text

    def say(self, line):
        print(line, file=self.process.stdin, flush=True)
        return self.read()


def held(gloved, teacup, person):
    return "gloves" if person == gloved else teacup[1] if person == teacup[0] else "nothing"


def answer(night, question):
    _, gloved, teacup, routes = night
    person, topic = question
    if topic == "hands":
        return held(gloved, teacup, person)
    route = (None, *routes[SPOONS.index(topic)], None)
    if person not in route:
        return "never"
    return route[route.index(person) - 1], route[route.index(person) + 1]


def understand(reply, topic):
    words = re.search(r'"(.*)"', " ".join(reply.split()))[1]
    if topic == "hands":
        tea = re.search(r"just before I took the (\w+) spoon", words)
        return tea[1] if tea else "gloves" if "had the gloves on" in words else "nothing"
    assert topic in words, words
    if "never came" in words:
        return "never"
    giver, taker = re.search("from " + NAME, words), re.search("passed it to " + NAME, words)
    return giver and giver[1], taker and taker[1]


def explanations(screen):
    """Every night that the opening notes allow."""
    rows = re.findall(r"^  (\w+) +(\d) +(\d) +\d +([\w?> ]+?)(?:  \((.*)\))?$", screen, re.M)
    assert [row[0] for row in rows] == SPOONS, screen
    my_tea = re.search(r"Teacup: you, just before (\w+)", screen)
    mine = my_tea[1] if my_tea else "gloves" if "Gloves: you" in screen else "nothing"

    candidates = []
    for _, hands, _, route, unplaced in rows:
        places = [unplaced.split("/") if name == "?" else [name] for name in route.split(" > ")]
        candidates.append([r for r in itertools.product(*places) if len(set(r)) == int(hands)])

    nights = []
    for dead, gloved, *teacup in itertools.product(PEOPLE, PEOPLE, PEOPLE, SPOONS):
        if teacup[0] == gloved or held(gloved, teacup, "you") != mine:
            continue
        choices = []
        for (spoon, _, drops, _, _), routes in zip(rows, candidates):
            warm = {p for p in PEOPLE if p != gloved and (p != dead or [p, spoon] == teacup)}
            choices.append([r for r in routes if len(warm.intersection(r)) == int(drops)
                            and (teacup[1] != spoon or teacup[0] in r)])
        nights += [(dead, gloved, teacup, routes) for routes in itertools.product(*choices)]
    return nights


def suspects(nights):
    return {night[0] for night in nights}


def sure_question(nights, left):
    """A question that leads to proof within `left` questions whatever is answered, or None."""
    for question in QUESTIONS if left > 0 else []:
        groups = {}
        for night in nights:
            groups.setdefault(answer(night, question), []).append(night)
        if len(groups) > 1 and all(
                len(suspects(group)) == 1 or sure_question(group, left - 1)
                for group in groups.values()):
            return question
    return None


def solve(number):
    supper = Supper(number)
    nights = explanations(supper.say(""))
    assert len(suspects(nights)) >= 5, number

    left = 3
    while len(suspects(nights)) > 1:
        question = sure_question(nights, left)
        assert question, f"supper {number} can't be proved in three questions"
        heard = understand(supper.say("ask %s %s" % question), question[1])
        nights = [night for night in nights if answer(night, question) == heard]
        left -= 1

    [dead] = suspects(nights)
    ending = supper.say("name " + dead)
    assert "PROVED." in ending and "perfectly whole" in ending, f"supper {number}: {ending}"
    assert supper.process.wait() == 0
    return dead


count = int(sys.argv[1]) if len(sys.argv) > 1 else 60
assert {solve(number) for number in range(count)} == set(PEOPLE)
