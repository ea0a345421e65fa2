"""The Python side of parser.stet. It only parses: documents.stet limits what comes back."""
import datetime
import functools
import resource
import tomllib

from stet import Answer, Kind, Node, Scalar

# tomllib's memory grows with the square of a dotted key's length, so a 60 KB line can take gigabytes
# before Stet has anything to check. A document within the limits needs far less than this.
MAX_MEMORY = 1 << 30

# Each kind's one spelling, which is valid TOML for all but a string.
SCALARS = {
    str: (Kind.string, str),
    int: (Kind.integer, str),
    float: (Kind.float, repr),
    bool: (Kind.boolean, lambda value: "true" if value else "false"),
    datetime.datetime: (Kind.datetime, datetime.datetime.isoformat),
    datetime.date: (Kind.date, datetime.date.isoformat),
    datetime.time: (Kind.time, datetime.time.isoformat),
}


@functools.cache  # Once is enough for a whole batch.
def limit_memory():
    soft, hard = resource.getrlimit(resource.RLIMIT_DATA)
    if soft == resource.RLIM_INFINITY or soft > MAX_MEMORY:
        resource.setrlimit(resource.RLIMIT_DATA, (MAX_MEMORY, hard))


def flatten(document):
    nodes, pending = [], [document]
    while pending:
        value = pending.pop()
        if isinstance(value, dict):
            nodes.append(Node.table(list(value)))
            pending.extend(reversed(value.values()))
        elif isinstance(value, list):
            nodes.append(Node.array(len(value)))
            pending.extend(reversed(value))
        else:
            kind, spell = SCALARS[type(value)]
            nodes.append(Node.scalar(Scalar(kind, spell(value))))
    return nodes


def parse(text):
    limit_memory()
    try:
        return Answer.nodes(flatten(tomllib.loads(text)))
    except ValueError as error:  # A TOMLDecodeError, or an integer of thousands of digits.
        return Answer.rejected(str(error))
    except RecursionError:
        return Answer.out_of_stack
    except MemoryError:
        return Answer.out_of_memory


def parse_each(texts):
    # Python's limit on the stack counts frames, and each call of `parse` here starts two frames deeper
    # than one that comes straight from Stet. So a text that has enough stack in a batch has enough alone.
    return [parse(text) for text in texts]
