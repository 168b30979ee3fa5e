"""What the work_of_ scripts share. They count the rows that Postgres reads for a request, which
unlike its time is the same anywhere. As one script, they would take over a minute.
"""
import time
from typing import NamedTuple

from harness import bill, call, line, load_books, serving, shipment, sql


def rows_read():
    """A session's counts are only sure to be in once it has ended."""
    while sql("""select pid from pg_stat_activity where datname = current_database()
            and backend_type = 'client backend' and pid <> pg_backend_pid()"""):
        time.sleep(0.02)
    return int(sql("""select (select sum(seq_tup_read) from pg_stat_user_tables)
        + (select sum(idx_tup_read) from pg_stat_user_indexes)"""))


def expect_to_read_under(most, method, path, body=None):
    before = rows_read()
    with serving():
        call(method, path, body)
    read = rows_read() - before
    print(f"{read:9,} rows  {method} {path}", flush=True)
    assert read < most, f"{method} {path} read {read:,} rows, and should read under {most:,}"


def last_cursor(path):
    """Where a list's last page begins, or None if it has only one."""
    cursor, page = None, call("GET", path)
    while page.get("next"):
        cursor = page["next"]
        page = call("GET", f"{path}?after={cursor}")
    return cursor


class Shape(NamedTuple):
    """The last `stocked` products of the catalog come in, go to each warehouse, and are sold there.

    Each has `sales` sales.
    """
    catalog: int
    stocked: int
    warehouses: int
    sales: int

    def movements(self):
        return self.stocked * (self.warehouses + self.sales)

    def lines(self):
        return [line(product) for product in range(self.catalog - self.stocked + 1, self.catalog + 1)]

    def load(self):
        print(self, flush=True)
        catalog, stocked, warehouses, sales = self
        each_product = f"generate_series({catalog - stocked + 1}, {catalog}) as product"
        load_books(
            catalog, warehouses,
            shipments=[shipment("S-1", self.lines())],
            bills=[bill("F-1", 1_000, [1])],
            transfers=f"""select product, '2020-01-02', {sales}, 1, site
                from generate_series(2, {warehouses}) as site, {each_product}""",
            sales=f"""select product, '2020-01-03', 1, 1 + n % {warehouses}, 5
                from generate_series(1, {sales}) as n, {each_product}""")


SHAPES = [
    Shape(catalog=2_000, stocked=2, warehouses=1, sales=5_000),
    Shape(catalog=20_000, stocked=1_000, warehouses=10, sales=5),
    Shape(catalog=250, stocked=250, warehouses=40, sales=40),
]
