# What the scripts use to make an assembly, and to run the built program, $PROGRAM, on it.
import os
import random
import subprocess

rng = random.Random(1)


def letters(count):
    return "".join(rng.choices("ACGT", k=count))


def reverse_complement(bases):
    return bases[::-1].translate(str.maketrans("ACGT", "TGCA"))


def dotplot(contigs, *arguments, cpu_seconds=None):
    with open("in.fa", "w") as file:
        for name, bases in contigs.items():
            file.write(f">{name}\n{bases}\n")
    command = [os.environ["PROGRAM"], "in.fa", "-o", "out.ppm", *arguments]
    if cpu_seconds:
        command = ["sh", "-c", f'ulimit -t {cpu_seconds} && exec "$@"', "sh", *command]
    output = subprocess.run(command, check=True, stdout=subprocess.PIPE, text=True).stdout
    lines = [" ".join(line.split()) for line in output.splitlines()]
    return [line for line in lines if not line.startswith("length ")]


def expect(found, expected):
    assert found == expected, f"expected {expected}, but got {found}"
