"""Prints how long each large request takes."""
import contextlib
import time

from .service import sql


@contextlib.contextmanager
def timed(title, analyze=False):
    """With `analyze`, Postgres first gathers its statistics, as it soon would by itself."""
    if analyze:
        sql("analyze node, link")
    start = time.monotonic()
    yield
    print(f"{title}: {time.monotonic() - start:.1f} s", flush=True)


def timed_merge(title, source, target, *owners, **lists):
    """The first owner asks, and each confirms in turn. Returns the preview of each."""
    with timed(f"request for {title}", analyze=True):
        proposal = owners[0].propose_merge(source, target, **lists)
    previews = []
    for owner in owners:
        is_last = owner is owners[-1]
        with timed(f"{'' if is_last else 'first '}preview of {title}"):
            previews.append(owner.preview(proposal))
        with timed(f"{'merge' if is_last else 'first confirmation'} of {title}"):
            status = owner.confirm(proposal, previews[-1])
        assert status == ("applied" if is_last else "open")
    return previews
