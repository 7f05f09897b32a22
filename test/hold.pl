# perl hold.pl MB SECONDS [THREADS]
# Reserves 2000 MB, fills MB of them, and sleeps for that long, in one thread or in THREADS.
use strict;
use threads;

my ($mb, $seconds, $count) = @ARGV;

# A new thread copies the data that there is, so they're started first.
pipe(my $filled, my $filling) or die "pipe: $!";
my @others = map { async { sysread $filled, my $byte, 1; sleep $seconds } } 2 .. ($count // 1);

# A read makes room for all that it asks for, and only touches what it gets.
my $held = '';
open(my $null, '<', '/dev/null') or die "/dev/null: $!";
sysread $null, $held, 2000e6;
open(my $zero, '<', '/dev/zero') or die "/dev/zero: $!";
sysread $zero, $held, 1e6, length $held while length $held < $mb * 1e6;

syswrite $filling, 'x' x @others;
sleep $seconds;
$_->join for @others;
