"""Writes a book in the page's saved format. Every amount that it's given is in milliliters."""
import collections, contextlib

LITER = 1000


class BookWriter:
    """Set `day` before recording. It follows what each vessel holds, but checks nothing."""

    def __init__(self):
        self.vessels, self.entries, self.labels = [], [], []
        self.day, self.round_count = None, 0
        self.capacity, self.held = {}, collections.Counter()

    def book(self):
        return dict(vessels=self.vessels, entries=self.entries, labels=self.labels)

    def add_vessel(self, id, name, kind, capacity):
        self.capacity[id] = capacity
        self.vessels.append(dict(id=id, name=name, kind=kind, capacity=capacity / LITER))

    def retire(self, id):
        next(vessel for vessel in self.vessels if vessel["id"] == id)["last_day"] = str(self.day)

    def add_label(self, id, name, minimum, facet, names):
        claim = dict(fruit=dict(facet=facet, names=names), minimum=minimum)
        self.labels.append(dict(id=id, name=name, claims=[claim]))

    def room(self, vessel):
        return self.capacity[vessel] - self.held[vessel]

    def record(self, work, amount):
        """Leaves out an entry of 0 L, as a round does."""
        if amount:
            entry = dict(id=len(self.entries), date=str(self.day), work=work, liters=amount / LITER)
            self.entries.append(entry)

    def press(self, grape, year, field, into, amount):
        self.held[into] += amount
        self.record({"pressing": [dict(grape=grape, year=year, field=field), into]}, amount)

    def move(self, kind, source, into, amount):
        self.held[source] -= amount
        self.held[into] += amount
        self.record({kind: [source, into]}, amount)

    def lose(self, source, amount):
        self.held[source] -= amount
        self.record({"loss": source}, amount)

    def bottle(self, source, amount, **bottling):
        self.held[source] -= amount
        self.record({"bottling": [source, dict(size="standard", **bottling)]}, amount)

    @contextlib.contextmanager
    def round(self, job):
        """Makes one round of the entries that are recorded inside it. Rounds count up from 1."""
        start = len(self.entries)
        yield
        self.round_count += 1
        for entry in self.entries[start:]:
            entry["round"] = dict(id=self.round_count, job=job, size=len(self.entries) - start)
