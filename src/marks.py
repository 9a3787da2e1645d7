"""Finds the comments with which a script accepts a leak."""
import re
import tokenize

MARK = re.compile(r"# leftover: ok( |$)", re.MULTILINE)


def marked_lines(source):
    """The source has been parsed already, and has only LF between its lines."""
    if not MARK.search(source):
        return []

    # tokenize refuses some indentation that Python itself accepts, and none of it decides what's a comment.
    lines = (line.lstrip(" \t\f") + "\n" for line in source.split("\n"))
    tokens = tokenize.generate_tokens(lambda: next(lines, ""))
    return [token.start[0] for token in tokens if token.type == tokenize.COMMENT and MARK.search(token.string)]
