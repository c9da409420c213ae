// Chooses the cheapest mix of speeds that should finish a job on time.

pub module
