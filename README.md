# bursts
Finds nested periods of unusually frequent events, by Kleinberg's method.
