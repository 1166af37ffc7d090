"""Fields, and walks around them, for the scripts to share. Points are (x, y), in meters."""
import math


def sides(ring):
    return list(zip(ring, ring[1:] + ring[:1]))


def length(path):
    return sum(math.dist(a, b) for a, b in zip(path, path[1:]))


def between(a, b, share):
    return (a[0] + (b[0] - a[0]) * share, a[1] + (b[1] - a[1]) * share)


def step(point, meters, angle):
    return (point[0] + meters * math.cos(angle), point[1] + meters * math.sin(angle))


def bearing(a, b):
    return math.atan2(b[1] - a[1], b[0] - a[0])


def signed_area(ring):
    return sum(a[0] * b[1] - a[1] * b[0] for a, b in sides(ring)) / 2


def turned(points, angle, place):
    """Turns the points about the origin, and moves that to the place."""
    return [step(place, math.hypot(*point), bearing((0, 0), point) + angle) for point in points]


class Field:
    """A place on the boundary is given in meters along it, from its first corner."""

    def __init__(self, rng, ring, place=(0, 0), lips=(), starts_at_corner=0.5):
        """Turns the ring to any angle and moves it to the place. `starts_at_corner` is a chance."""
        angle = rng.uniform(0, math.tau)
        self.ring = turned(ring, angle, place)[:: rng.choice([1, -1])]
        self.lips = turned(lips, angle, place)  # for an L or a U, the two ends of its hollow
        self.perimeter = length(self.ring + self.ring[:1])
        self.corners = [length(self.ring[: i + 1]) for i in range(len(ring))]
        self.area = abs(signed_area(self.ring))
        self.start = rng.choice(self.corners) if rng.random() < starts_at_corner else rng.uniform(0, self.perimeter)

    def at(self, meters):
        left = (self.start + meters) % self.perimeter
        corner, (a, b) = max(pair for pair in zip(self.corners, sides(self.ring)) if pair[0] <= left)
        return between(a, b, (left - corner) / math.dist(a, b))

    def along(self, first, last):
        """Follows the boundary between two places, which count from where the lap starts."""
        corners = [corner + lap * self.perimeter - self.start for lap in range(3) for corner in self.corners]
        return [self.at(meters) for meters in [first] + [m for m in corners if first < m < last] + [last]]

    def lap(self, short=0):
        return self.along(0, self.perimeter - short)

    def clearance(self, point):
        """Returns how far a point is outside the field, or 0 if it's inside."""
        sweeps = [math.remainder(bearing(point, b) - bearing(point, a), math.tau) for a, b in sides(self.ring)]
        if abs(sum(sweeps)) > 1:
            return 0
        return min(math.dist(point, between(a, b, i / 20)) for a, b in sides(self.ring) for i in range(20))


def road(rng, field, point):
    """Returns a place outside the field, in any direction from the point."""
    while True:
        place = step(point, rng.uniform(30, 130), rng.uniform(0, math.tau))
        if field.clearance(place) > 15:
            return place


def unwalked(rng, field, first=None):
    """Returns a part of the boundary whose ends are over 22 m apart. By default it ends the lap."""
    while True:
        size = rng.uniform(24, 60)
        start = rng.uniform(first, field.perimeter - size - 1) if first else field.perimeter - size
        if math.dist(field.at(start), field.at(start + size)) > 22:
            return start, start + size


def with_gap(rng, field, way_in):
    first, last = unwalked(rng, field, first=1)
    return [way_in + field.along(0, first), field.along(last, field.perimeter)]


def record(rng, parts, drift):
    """Yields (seconds, x, y), at a meter and a fix each second. A minute passes between the parts."""
    seconds, dx, dy = 0, rng.gauss(0, drift), rng.gauss(0, drift)
    for part in parts:
        path = part[:1]
        for a, b in zip(part, part[1:]):
            steps = math.ceil(math.dist(a, b) - 1e-6)
            path += [between(a, b, i / steps) for i in range(1, steps + 1)]
        for x, y in path:
            dx, dy = dx * 0.99 + rng.gauss(0, drift * 0.14), dy * 0.99 + rng.gauss(0, drift * 0.14)
            yield seconds, x + dx + rng.gauss(0, drift / 3), y + dy + rng.gauss(0, drift / 3)
            seconds += 1
        seconds += 60
