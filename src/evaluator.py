"""The Python side of evaluator.stet."""
import gettext

from stet import Answers


def evaluate(rule: str, start: int, end: int) -> Answers:
    try:
        choose = gettext.c2py(rule)
    except ValueError as error:
        return Answers([None] * (end - start), str(error))
    except SyntaxError:
        # gettext's parser accepts a few rules, such as `n == !1`, that it then can't compile.
        return Answers([None] * (end - start), "Python's gettext can't compile it")

    indexes, first_failure = [], None
    for count in range(start, end):
        try:
            index = choose(count)
            if not -(2**63) <= index < 2**63:
                raise OverflowError("its result doesn't fit in 64 bits")
        except ArithmeticError as error:
            index, first_failure = None, first_failure or str(error)
        indexes.append(index)
    return Answers(indexes, first_failure)
