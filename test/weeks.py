"""Weeks for the scripts to play. The kettle is Mr. Grimsby's, and the giveaway is his paper."""

# Owning up ends this one with three stamps.
MIXED_WEEK = [
    ["Complain", "Write like Dex"],
    ["Threaten"],
    ["Insinuate", "Write like A phantom"],
    ["Invite to tea", "Write like Yourself"],
    ["Offer earplugs"],
    ["Review it", "Write like A seafarer"],
    ["Confess", "Write like Rao"],
]
