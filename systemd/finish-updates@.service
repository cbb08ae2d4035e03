# The instance is a folder's path, as `systemd-escape --path` writes it.
[Unit]
Description=Finish the queued updates in %f
ConditionPathIsDirectory=%f/.finish-updates
RequiresMountsFor=%f
Before=systemd-user-sessions.service display-manager.service

[Service]
Type=oneshot
RemainAfterExit=yes
ExecStart=/usr/local/bin/finish-updates finish %f

[Install]
WantedBy=multi-user.target
