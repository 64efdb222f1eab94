"""Weeks for the scripts to play. The kettle is Mr. Grimsby's, and the giveaway is his paper."""

# Owning up ends this one with three stamps.
MIXED_WEEK = [
    ["Complain", "Write like Dex"],
    ["Threaten"],
    ["Insinuate", "Write like A phantom"],
    ["Invite to tea", "Write like Yourself"],
    ["Offer earplugs"],
    ["Review it", "Write like A seafarer"],
    ["Confess", "Write like Rao"],
]

# Accusing Mr. Grimsby ends this one with all ten.
MISCHIEVOUS_WEEK = [
    ["Complain", "Write like A seafarer", "Paper: Floral card", "Pen: Marker", "Punctuation: Semicolons"],
    ["Invite to tea", "Write like Valeska", "Paper: Notepad", "Punctuation: Full stops", "Top landing, 2 readers"],
    ["Insinuate", "Write like Pym", "Paper: Notepad", "Lobby, 5 readers"],
    ["Review it", "Write like Grimsby", "Paper: Pizza box", "Pen: Cuttings", "Greeting: Dearest neighbors"],
    ["Threaten", "Write like Valeska"],
    ["Request Wagner", "Write like A seafarer"],
    ["Confess", "Write like A phantom"],
]


def every_screen(page, tenant_name=""):
    """Plays a week, and stops at each kind of screen on the way, to yield its name."""
    page.load()
    yield "Monday's desk"
    page.press("Neighbors")
    page.run("nameTenant", tenant_name)
    page.press("Night 1 of 7")
    page.play(MISCHIEVOUS_WEEK[:4])
    page.run("openStandings")
    yield "a morning"
    page.press("Why does Dex think so?")
    yield "Why?"
    page.press("Close", "Wait for nightfall")
    page.play(MISCHIEVOUS_WEEK[4:5])
    page.press("Wait for nightfall", *MISCHIEVOUS_WEEK[5], "Think it over")
    yield "Think it over"
    page.play(MISCHIEVOUS_WEEK[5:])
    yield "the last morning"
    page.press("Why does Dr. Rao think so?")
    yield "Why the tenant?"
    page.press("Close", "Noticeboard")
    yield "the Noticeboard"
    page.press("As Dr. Rao sees it")
    yield "one view of the Noticeboard"
    page.run("""() => document.querySelector(".note-button[data-note='0']").click()""")
    yield "a signed note"
    page.press("Close", "Neighbors")
    page.run("openStandings")
    yield "Neighbors"
    page.press("Night 7 of 7", "Go to the meeting")
    page.press(f"{tenant_name} (attic)" if tenant_name else "The attic tenant")
    yield "the meeting"
    page.press("Mischief 8/10")
    yield "Mischief"
    page.press("Meeting", "Mr. Grimsby", "Accuse Mr. Grimsby")
    yield "the reveal"
    page.press("Start over")
    yield "Start over"
