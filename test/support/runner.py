"""Runs a script's tests, so that it needs no list of them."""


def run_tests(names):
    """Calls each function whose name starts with `test_`. A script ends by passing `globals()`."""
    tests = [value for name, value in names.items() if name.startswith("test_")]
    assert tests, "the script has no tests"
    for test in tests:
        test()
        print("passed:", test.__name__)
