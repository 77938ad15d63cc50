# Some Assembly Required

A web page, written in Stet, about a couple who build a wardrobe without speaking. SPEC.md has the brief.

    stet run --watch    # serves it at http://127.0.0.1:8080
    stet test           # checks the code and runs its tests
