"""A server that Ola's team shares with Eve, who is a track owner too and fills its memory."""
from service import call, found_track_owner, join, largest_section, log_in, longest_name, send


def spur_limits(axle_kg):
    return {"bands": [{"up_to_kmh": 120, "max_axle_kg": axle_kg}], "max_kg_per_metre": 8000}


def branch(axle_kg, more_sections=()):
    return {"name": "Branch", "sections": [{"name": "Spur"} | spur_limits(axle_kg), *more_sections]}


def boxcar(tare_kg):
    return {"name": "Boxcar", "tare_kg": tare_kg, "axles": 4, "length_mm": 14040}


class Crowded:
    def __init__(self, more_sections=()):
        admin = log_in("admin")
        self.ola, self.eve = join(admin, "ola"), join(admin, "eve")
        self.eves_teams = [found_track_owner(admin, self.eve) for _ in range(20)]

        team = found_track_owner(admin, self.ola)
        route_id = call(201, "POST", f"{team}/routes", self.ola, branch(20000, more_sections))["id"]
        wagon_id = call(201, "POST", f"{team}/wagon-types", self.ola, boxcar(21700))["id"]
        self.route, self.wagon = f"{team}/routes/{route_id}", f"{team}/wagon-types/{wagon_id}"
        self.question = f"{team}/payload?route={route_id}&wagon_type={wagon_id}&speed_kmh=100"

    def payload(self):
        return call(200, "GET", self.question, self.ola)["payload_kg"]

    def add_until_refused(self, kind, body):
        """Returns the refusal's status. At a team's quota, Eve goes on to her next team."""
        for team in self.eves_teams:
            while (status := send("POST", f"{team}/{kind}", self.eve, body)[0]) == 201:
                pass
            if status != 409:
                return status

    def fill(self):
        # Wagon types alone would fill it, but routes do most of that sooner. Near the limit, a
        # request of this size may be refused for the memory that it needs to run, which is a 503.
        for size in (300, 30):
            ballast = {"name": "Ballast", "sections": [largest_section(n) for n in range(size)]}
            assert self.add_until_refused("routes", ballast) in (503, 507)
        self.fill_with_wagon_types()

    def fill_with_wagon_types(self):
        assert self.add_until_refused("wagon-types", boxcar(1) | {"name": longest_name(0)}) == 507
